# Notes

## Rules that must always hold
Each holds at the moment of saving, whatever came in while the request was being worked out.

1. Bytes that the map gives to the unit come from the customer's own dump, at the same offsets.
2. A byte is never overwritten on too little evidence, and every stretch that couldn't be judged is
   listed.
3. Only a healthy dump of the same model and length that passes the map's checksums shapes that map,
   or serves as a donor.
4. An uploaded original never changes, and is never lost.
5. A repaired file never counts as evidence.
6. Only a senior technician corrects a map, and the correction wins over what was learned. Nothing
   else lets a repair change a byte of a sound block.
7. Nobody outside the shop sees or changes anything.
8. No repair is saved while its evidence has a copy of the customer's dump. Nor is one saved while
   its evidence has the customer's serial, unless its request allowed that.
9. An upload is saved with every label that it was sent, or is refused.
10. No repair is saved whose file fails one of its map's checksums, unless the request allowed it
    and the report shows the failure.
11. No declaration of a checksum takes a dump out of the evidence, unless its request allowed that.
12. A relabeling is done whole or not at all. Its new dump has exactly the old one's bytes and every
    label that was sent, nobody sees it half done, and a refusal saves and withdraws nothing.
13. Once a dump has `relabeled_as`, that never changes, and no new repair or relabeling of the dump
    is saved.

## Other rules
**People**
- A server is one shop, and all of its people see every dump, map and repair.
- A senior or an owner gives roles up to their own. A senior changes or removes only technicians,
  and an owner anyone but themselves, even the first owner. What a removed person saved stays, under
  their name.

**Uploads**
- A model or a serial is 1 to 100 printable ASCII characters. It's trimmed and put in capitals.
  A new dump's model can't have a part that a path would read as `.` or `..`, as `WM-100/..` has.
- An upload's body is the dump itself. A multipart form, a compressed body or one with a
  Content-Range gets 415 `not_raw`.
- Names in the query of /dumps are compared exactly, after percent-decoding, and `field` gives the
  first unknown one. A stray `&` is no name, but a value with no name, as in `&=D1`, gets
  `unknown_name` with no `field`. A name that's sent twice gets 400. Other routes ignore their
  queries.
- An upload as damaged withdraws nothing, since a broken board may have sound memory.

**Repair files**
- An upload or a relabeling that would make a repaired file or board healthy gets 409 `repaired`.
- When one withdraws the copies of a repaired dump, it does so in its sender's name, and withdraws
  failing copies too. A repair withdraws nothing, even if its file is the same as a healthy dump.

**Relabeling**
- Its refusals are, in order: 403, 400 for a bad label or any other field, 404, 409 `relabeled`,
  409 `same_labels` if no label would change, and 409 `repaired`. A model that's carried over has to
  meet today's limits too, or it gets 400 after `same_labels`.
- Its new dump is the newest. Where it withdraws copies, only the old dump gets the reason
  `relabeled as ID`.
- A senior can reinstate a dump that was relabeled. It can then be evidence again, but keeps its
  `relabeled_as`, and the new dump is left as it is.

**Maps**
- Dumps that count as one board still show which bytes vary. Identical dumps are one board whatever
  their serials, so a model with no unit bytes stays unknown until a senior corrects its map.
- A withdrawal covers one upload, so the same bytes are evidence again if they're uploaded again as
  healthy.
- A correction holds whatever dumps come later, and a map can have 1,000. The reason for a
  correction or a withdrawal can have 2,000 bytes.
- A map with no evidence takes no correction or checksum, even if that's because its healthy dumps
  all fail. Those that it has can still be removed.
- The same checksum can be declared twice, and each counts toward the 32. A negative `start`, `end`
  or `at` in one gets `bad_stretch`.

**Repairs**
- `relabeled` comes straight after the 404 for an unknown dump, and is also the answer if the
  damaged dump is relabeled while its repair is being worked out.
- Any change meanwhile to the map's evidence, corrections or checksums gives `map_changed`, even
  the arrival of a copy or of a read of the same board. The upload or withdrawal of a failing dump
  doesn't, since that dump isn't evidence.
