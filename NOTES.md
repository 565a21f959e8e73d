# Notes

## Open questions
- **Whose bytes go in a stretch that can't be judged?** The spec only says to list it. The repair
  keeps the customer's, since a donor's calibration would do harm that nobody sees. So damage in
  such a stretch stays until there's more evidence or a correction.
- **How much evidence is enough?** Bytes are taken never to vary once three different boards agree
  on them. Three boards can still agree by chance, as on the high byte of a calibration value. So a
  repair lists every stretch that it changed, and a senior can correct the map.
- **How is a repaired board known when it's read again?** By its label, by its bytes, or by its
  serial number. One that has run since, and is uploaded as healthy with no serial, can't be told
  from any other board.

## Rules that must always hold
1. Bytes that the map gives to the unit come from the customer's own dump, at the same offsets.
2. A byte is never overwritten on too little evidence, and every stretch that couldn't be judged is
   listed.
3. A donor is a healthy dump of the same model and length.
4. An uploaded original never changes, and is never lost.
5. A repaired file never counts as evidence.
6. Only a senior technician corrects a map, and the correction wins over what was learned.
7. Nobody outside the shop sees or changes anything.
