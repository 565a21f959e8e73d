# Notes

## Open questions
- **Whose bytes go in a stretch that can't be judged?** The spec only says to list it. The repair
  keeps the customer's, since a donor's calibration would do harm that nobody sees. So damage in
  such a stretch stays until there's more evidence or a correction.
- **How much evidence is enough?** Bytes are taken never to vary once three different boards agree
  on them. Three boards can still agree by chance, as on the high byte of a calibration value. So a
  repair lists every stretch that it changed, and a senior can correct the map.
- **How is a repaired board known when it's read again?** By its label, by its bytes, or by its
  serial number. One that has run since, and is uploaded as healthy with no serial, can't be told
  from any other board. Nor can one whose repair was made from a dump with no serial, even if
  another upload of that dump has it. Uploading the repair file as repaired, with the serial, mends
  that.
- **Are identical dumps with different serials different boards?** They count as one, in case a file
  was uploaded twice. So a model with no unit bytes stays unknown until a senior corrects its map.
- **Should a withdrawal cover every copy of its bytes?** It covers one upload, so that a mistyped
  serial can be mended. So a bad dump that's uploaded as healthy again is evidence again.
- **Should a withdrawn dump still show that two others are of one board?** Its labels are no longer
  believed. So withdrawing it can raise the count to three, and turn unknown bytes into fixed ones.
- **Must a new person change their first password?** They needn't. So a senior who has left can log
  in as anyone they added who kept it.

## Rules that must always hold
1. Bytes that the map gives to the unit come from the customer's own dump, at the same offsets.
2. A byte is never overwritten on too little evidence, and every stretch that couldn't be judged is
   listed.
3. A donor is a healthy dump of the same model and length.
4. An uploaded original never changes, and is never lost.
5. A repaired file never counts as evidence.
6. Only a senior technician corrects a map, and the correction wins over what was learned.
7. Nobody outside the shop sees or changes anything.
8. No repair is saved while a copy of the customer's dump is in its evidence, whatever was uploaded
   or reinstated while it was being worked out.
9. An upload is saved with every label that it was sent, or is refused.

## Other rules
- A server is one shop, and all of its people see every dump, map and repair.
- A senior or an owner gives roles up to their own. A senior changes or removes only technicians,
  and an owner anyone but themselves. What a removed person saved stays, under their name.
- A model or a serial is 1 to 100 printable ASCII characters. It's trimmed and put in capitals.
  A new dump's model can't have a part that a path would read as `.` or `..`, as `WM-100/..` has.
- An upload's body is the dump itself. A multipart form, a compressed body or one with a
  Content-Range gets 415 `not_raw`.
- A value with no name in the query of /dumps, as in `&=D1`, gets 400 `unknown_name` with no
  `field`. A name that's sent twice gets 400. Other routes ignore their queries.
- Dumps that share a serial, or have the same bytes, count as one board, and so do those that a
  chain of such dumps in the evidence links, in any order of upload. Their differences still count.
- Only a dump that's labeled damaged can be repaired. If no donor is named, it's the newest dump in
  evidence.
- `still_evidence` comes after a repair's other refusals, so a copy that arrives while the repair is
  being worked out gives `map_changed`.
- An upload as healthy gets 409 `repaired` if it has the bytes of any repaired dump, or the model
  and serial of one. A healthy dump that was saved before its board's repair stays evidence, even if
  the repair gives the same bytes.
- An upload as repaired withdraws every healthy dump that has its bytes, in the uploader's name,
  unless a repaired dump had them already. A senior can reinstate one that's a true original, as
  when it was copied onto a board by hand.
- A wrong label is mended by uploading the dump again, and withdrawing the first if it's still
  evidence. Bytes that were once labeled repaired can't become healthy.
- A correction holds whatever dumps come later. Where two overlap, the later wins. A map needs some
  evidence before it can be corrected, and can have 1,000 corrections. A reason can have 2,000
  bytes.
- A repair that's saved stays as it is when its map changes. If the map changes while one is being
  worked out, it gets 409 `map_changed`, and can be asked for again.
