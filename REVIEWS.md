# Reviews

## 2027-01-08, at c543a47: no bug found

Tried on the built program:
- 22,500 random uploads, relabelings, withdrawals, corrections, checksums and repairs, with
  restarts. Every map, report, list and file matched a separate model.
- Every printable character in a model, odd queries and JSON, and compressed or cut-off bodies.
- A stranger and a technician on the routes, a removed owner after a restart, 16 callers under one
  idempotency key, and 12 kills while 8 callers uploaded and relabeled. Nothing was lost or doubled.
- Data from the first version, a second server on one folder, and each data file flipped, cut short
  or removed. The server sent the right bytes, answered 500 or refused to start.
- Maps of 1,500 dumps of 1 MiB and of 30,000 small ones, 32 checksums over 1 MiB, and a report of a
  million stretches. Each took under 2 s. 48 such repairs at once took 8 s.

Not tried: a full disk, a power cut, or a clock that's set back.

### For the owner to decide
Each of these was seen, and follows the written rules, but could hurt a user. The worst is first.
"The three" are the healthy `AB11CDx.`, `AB22CDx.` and `AB31CDy.`, each with its own serial.

1. **A damaged dump can still be repaired under the model that it was relabeled from.** WM-9 has the
   three, and WM-90 has `XY00ZZx.`, `XY11ZZx.` and `XY22ZZx.`. Save `??97C?z!` as damaged for WM-90,
   and relabel it WM-9. Nothing on the old dump shows that. Its repair gets 201, nothing unjudged,
   and `XY97ZZx.`, which is the other model's. Should the old dump name the new, or be refused?
2. **A second read of the broken board gets past `still_evidence`.** Beside the three, save
   `??47C?z!` as healthy and `??48C?z!` as damaged, both with serial C4. The repair gets 201, with
   that board as its own donor, nothing unjudged, and the damaged file unchanged. Should a donor
   with the customer's serial bring a warning?
3. **A repaired board's read can be evidence.**
   - Repair a dump with the mistyped serial C7X, and relabel the damaged dump C7. A later read of C7
     is accepted as healthy, and the real C7X is refused for good.
   - Repair C1, and save its next read as healthy with the mistyped serial CI. Mending that to C1
     gets 409 `repaired`, and the read stays evidence until a senior acts on it again.
   - Save a read of C5 as healthy, and then another as repaired. The first stays evidence.
4. **Mending a withdrawn dump's serial brings it back.** Withdraw a blank read, and relabel it with
   only a new serial. The new dump is evidence, and the whole map turns to `unit`.
5. **Relabeling one dump twice leaves both answers in force.** Relabel a healthy dump as model T2,
   and then the same id as T3. Both get 201, and the T2 dump stays evidence.
6. **`repaired` can't be taken back** (the open question in NOTES.md). It takes no wrong label: with
   one healthy board, a repair changes nothing, but its damaged dump can then never be relabeled
   healthy. And a technician's upload as repaired, even for another model, withdraws a healthy copy.
   A senior can reinstate that copy, but can't mend its labels.
7. **A JSON route ignores its query.** `POST /dumps/ID/relabel?serial=Q` with `{"model": "QQ"}` gets
   201 and keeps the old serial. `POST /repairs?donor=ID` uses the newest donor, and not that one.
8. **A second withdrawal overwrites the first.** `PUT …/withdrawal` with `{}` erases the reason
   `relabeled as ID`, which was the only link from the old dump to the new.

These limits are as README.md gives them, and most were the owner's choice:
- Three reads of one board with no serial pass for three boards, so `?B9K` is repaired to `AB9C`.
- A board that was repaired with no serial is accepted as healthy once it has run.
- Withdrawing a dump that links two others raises `boards` from 2 to 3.
- An all-0xff damaged dump is repaired with 0xff for its calibration, and nothing unjudged.
- An all-zero healthy read passes `sum8`, and turns the whole map to `unit`. Two swapped bytes pass
  it too, so they're kept, though listed as unjudged.
- A person whom a removed senior added can still log in with the first password.

## 2027-01-08, at e103188: no bug found

This looked where the review above didn't. Tried on the built program:
- Odd names, passwords and roles, and starting with an `OWNER_NAME` that's taken. Seven kinds of
  write whose caller was removed, demoted or logged out, or changed password, while the body was
  arriving. Each of those writes was refused. The log held no password or token.
- One idempotency key with other bytes, other labels, another caller, and after a demotion.
- Chunked uploads, doubled headers, HEAD and Range, and 4,309 models made mostly of dots, slashes
  and percent signs. Paging by model and condition, across uploads and kills, missed no dump.
- Writes cut off by a limit on file size, memory limits of 128 to 512 MB, and the data folder
  linked, replaced or removed while in use. No write was acknowledged that it couldn't save. At
  128 MB, a repair of a million stretches gets 507.
- Limits that meet: 32 checksums over 1,500 dumps of 1 MiB, and over 60,000 small ones. Each request
  took under 4 s. Of 64 maps and repairs at once on 300 such large dumps, 6 got 429, 503 or 504, and
  saved nothing.

Tried only in simulated scenes, which aren't committed: a full disk, power cuts, a retried repair
under faults, a key after 23 and 26 hours, and the clock set back by an hour or by years. The newest
correction and donor still won. Not tried: restoring a backup.

### For the owner to decide
Each of these was seen, and follows the written rules, but could hurt a user. The worst is first.

1. **A mistyped checksum can erase a board's own bytes, and the file still passes.** Save as healthy
   `01 10 00 10`, `02 10 00 10`, `03 10 00 10`, `04 10 05 15` and `05 10 07 17`, each with its own
   serial. The true checksum is `sum8` over 1–3 at 3. Declare it over 1–2, which gets 201, since
   three of five pass. The two that showed byte 2 to vary are now `failing`, so it turns from `unit`
   to `fixed`. The damaged `09 10 06 16`, which was left alone before, is repaired to `09 10 00 10`,
   with nothing unjudged and `passes` true. Neither reply mentions the failing dumps. Should a
   declaration say which bytes it would turn fixed, or a report list them as unjudged?
2. **A `+` in an upload's label is read as a space, and so is dropped at the end.** WM-9 has the
   three from above, and WM-9+ has `XY00ZZx.`, `XY11ZZx.` and `XY22ZZy.`. Upload `X?97ZZz.` with
   curl, as in README.md, and `model=WM-9+&condition=damaged`. It's saved as WM-9, and repaired to
   `AB97CDz.`, the other model's, with nothing unjudged. That's usual for a query, but a map's path
   and a relabeling keep the `+`, and README.md warns only of `&`. Should it say to send %2B?
3. **Following README.md's advice gives a wrong repair file the right model's name.** With those two
   models, save `X?55ZZz.` as damaged for WM-9 by mistake, and repair it. README.md says to mend the
   repair file's labels too. Relabeling it WM-9+ gets 201, so WM-9+ now lists `AB55CDz.` as that
   board's newest repaired dump, though its donor was a WM-9. The new id has no report to show that.
   Should README.md say to repair again after a wrong model, and never to write the old file?
4. **Relabeling one of two identical uploads leaves the other in the wrong map.** Upload a healthy
   dump twice with the same labels, as a retry with no key does, and relabel the first as another
   model. The second stays evidence, and the reply doesn't mention it.
5. **A removed person's name can be given to someone new.** Remove tom, and add another tom. The
   dumps of both show `saved_by` tom.
