# Notes

## Rules that must always hold
Each holds at the moment of saving, whatever came in while the request was being worked out.

1. Bytes that the map gives to the unit come from the customer's own dump, at the same offsets.
2. A byte is never overwritten on too little evidence, and every stretch that couldn't be judged is
   listed.
3. A map is shaped only by its evidence, and a donor is one of that: a healthy dump of the same
   model and length, which fails none of the map's checksums.
4. An uploaded original never changes, and is never lost.
5. A repaired file never counts as evidence.
6. Only a senior technician corrects a map, and the correction wins over what was learned. Nothing
   else lets a repair change a byte of a sound block.
7. Nobody outside the shop sees or changes anything.
8. No repair is saved while its evidence has a copy of the customer's dump. Nor is one saved while
   its evidence has the customer's serial, unless its request allowed that.
9. An upload is saved with every label that it was sent, or is refused.
10. No repair is saved whose file fails one of its map's checksums, unless the request allowed it
    and the report shows the failure.
11. No declaration of a checksum takes a dump out of the evidence, unless its request allowed that.
12. A relabeling is done whole or not at all. Its new dump has exactly the old one's bytes and every
    label that was sent, nobody sees it half done, and a refusal saves and withdraws nothing.
13. Once a dump has `relabeled_as`, that never changes, and no new repair or relabeling of the dump
    is saved.

## Other rules
- A server is one shop, and all of its people see every dump, map and repair.
- A senior or an owner gives roles up to their own. A senior changes or removes only technicians,
  and an owner anyone but themselves, even the first owner. What a removed person saved stays, under
  their name.
- Nobody is forced to change a first password.
- A model or a serial is 1 to 100 printable ASCII characters. It's trimmed and put in capitals.
  A new dump's model can't have a part that a path would read as `.` or `..`, as `WM-100/..` has.
- An upload's body is the dump itself. A multipart form, a compressed body or one with a
  Content-Range gets 415 `not_raw`.
- A value with no name in the query of /dumps, as in `&=D1`, gets 400 `unknown_name` with no
  `field`. A name that's sent twice gets 400. Other routes ignore their queries.
- Dumps that share a serial, or have the same bytes, count as one board, and so do those that a
  chain of such dumps in the evidence links, in any order of upload. Their differences still count.
  Identical dumps are one board whatever their serials, so a model with no unit bytes stays unknown
  until a senior corrects its map.
- A withdrawal covers one upload, so the same bytes are evidence again if they're uploaded again as
  healthy.
- Only a dump that's labeled damaged can be repaired. If no donor is named, it's the newest dump in
  evidence.
- A repair's last refusals are, in order: `map_changed`, `still_evidence`, `bad_checksum` and
  `same_board`. So a copy, or a read of the same board, that arrives while the repair is being
  worked out gives `map_changed`. A relabeling of the damaged dump meanwhile gives `relabeled`.
- An upload as healthy gets 409 `repaired` if it has the bytes of any repaired dump, or the model
  and serial of one. A healthy dump that was saved before its board's repair stays evidence, even if
  the repair gives the same bytes.
- An upload as repaired withdraws every healthy dump that has its bytes, in the uploader's name,
  unless a repaired dump had them already. A senior can reinstate one that's a true original, as
  when it was copied onto a board by hand.
- A relabeling follows both of those rules, as an upload with its new labels would. So bytes that
  were once labeled repaired can't become healthy. Where it withdraws copies, only the old dump gets
  the reason `relabeled as ID`.
- A relabeling's refusals are, in order: 403, 400 for what was sent, 404, `relabeled`,
  `same_labels` and `repaired`. A model that's carried over has to meet today's limits too, or it
  gets 400 after `same_labels`.
- A senior can reinstate a dump that was relabeled. It can then be evidence again, but keeps its
  `relabeled_as`, and the new dump is left as it is.
- A correction holds whatever dumps come later. Where two overlap, the later wins. A map needs some
  evidence before it can be corrected, and can have 1,000 corrections. A reason can have 2,000
  bytes.
- A repair that's saved stays as it is when its map changes. If the map changes while one is being
  worked out, it gets 409 `map_changed`, and can be asked for again.
- A checksum that's declared or removed while a repair is being worked out gives `map_changed`. The
  upload or withdrawal of a failing dump doesn't, since that dump isn't evidence.
- A failing dump links no boards, causes no `still_evidence` or `same_board`, and has no say in
  whether a new checksum agrees. A map whose healthy dumps all fail has no evidence, so it takes no
  correction or checksum, though those that it has can be removed.
- An upload as repaired withdraws failing copies too, so removing a checksum doesn't bring them back.
- The same checksum can be declared twice, and each counts toward the 32. A negative `start`, `end`
  or `at` in one gets `bad_stretch`.
