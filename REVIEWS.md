# Reviews

## 2027-01-09, of d102541
**No bug found.** There are six gaps below for the owner to decide. The first matters most.

### What I tried
All of it was against the built server.

- 122,000 worn plates on 4,900 random catalogs, with slips, clues, every kind of field and runs around New Year. I compared whole replies, page by page, with a separate brute-force decoder, leaving out the `blank` lines, which are proved. They all agreed, except for 1,620 plates that weren't corrected because an O or an I could be real (gap 2).
- Odd pages, dates and clues, datagrams of 0 to 60,000 bytes, bytes that aren't UTF-8, and a real IPv6 sender.
- Catalogs cut short, doubled, reached through a link and replaced while in use, and ones with repeated keys, nulls, line breaks in titles, accented factories and the year 0.
- 20,000 models, with up to 10 runs each and a million mentions in bulletins. A legible model took at most 0.08 s, and the heaviest plate, which fitted 100 models, took 1.9 s.
- Floods from 1 to 50 addresses on 1, 2 and 4 cores, and a stop while busy. With up to 15 addresses flooding, a plate that fits one model still took at most 0.03 s.

### For the owner to decide
Each is allowed by the ticket or admitted in README.md or NOTES.md. The catalog is the example, changed as described.

1. **A slip that fits another appliance hides bulletins, with no warning.** Add a model `WM-430`, built at Clyde since 2020, whose layout is an `other` of width 4 and a `sequence` of width 4. `WM-4?0 MFCO1234`, with the letter O, gets only `build WM-430 …`, with no bulletin, blank or `misread` line. With a zero it also gets the WM-410, SB-101 and SB-204. One layout for each of two eras can do it too: with the month codes `A` to `L`, `DW-77 C?I21800` lacks the SB-318 that `DW-77 C?121800` has. The ticket requires this, but it's an exception to rule 4, which doesn't mention it. Should a reply say so when the corrected plate would fit too?
2. **One unrelated model can turn forgiveness off.** Call that new model `XZ-900` instead. The ticket's first case, `WM-410 MFCO1234`, now gets `no-reading`, only because the two names and the two serial numbers are as long as each other. Nothing warns the operator. This is the open question in NOTES.md, and it departs from the ticket, which says to answer whenever the corrected plate has a reading.
3. **Reading a blank correctly can lose a corrected answer.** Give Marion the code `O`. `WM-420 ?JCO1234` gets SB-101 and names no blank, but `WM-420 OJCO1234` gets `no-reading`. That follows from the ticket's "all of the letters or none", but rule 5 and the README's row for `blank` have no such exception. A real O can also be called a slip: `XZ-900 OXAB123I` gets `misread serial 1 0`, though its answer is otherwise right.
4. **A slip in the catalog can hide a bulletin, with no warning.** If SB-204's `built_from` is typed as `2007-02-01`, the server starts quietly, and `WM-410 MFC01234 from=2005` has no SB-204. A run at `Marrion`, in a layout with no factory code, likewise misses Marion's bulletins.
5. **A bulletin that's entered in parts may never be certain.** Split SB-318 into the sequence numbers 1600 to 1849 and 1850 to 2499. `DW-77 C61218??` gets both as `possible`, though one of them must apply.
6. **An answer can be too long to fetch on one bar.** Take models built at three factories for 26 years, with a day of the year in the serial number. If only that field's last digit is legible, one model gets 117 pages, and a plate that fits 100 gets 11,639. Each page repeats the whole search. The bulletins come first, but the checksum can't be checked without every page.

The README's limit on forged addresses is real too: under a flood from 50, light plates waited seconds or got no reply.

## 2027-01-09, of dd4c3bf
**No bug found.** This review looked where the one above didn't. It adds three gaps for the owner to decide, and those six still stand.

### What I tried
All of it was against the built server.

- The `blank` and `misread` lines of 139,000 worn plates, against a separate brute-force decoder. Many had clues, and 21,500 were corrected. They all agreed. The 1,276 corrections that were held back each had an O or an I that could be real.
- Which of those 6,000 random catalogs were refused, and their 2,240 warnings of bulletins that cover nothing. All agreed.
- Catalogs with misspelled, missing and mistyped members, codes that are shared or of two widths, and factory names that look alike.
- Rules 8 and 10, under a stream of searches that each take up to 3.6 s, on 1, 2 and 4 cores. A light plate in their line waited no longer than one of them takes, and one in another line took at most 0.02 s.
- Quotas on a real socket. A burst of 200 was all answered, and a steady sender got 100 a second. One address that sent 245,000 a second cost other callers no reply.
- 1.2 million datagrams, each from a new address. The server keeps up with about 5,000 light plates a second. Above that, requests are lost, but it answered again within 2 s of each flood, and its memory stayed under 90 MB.
- Four-digit years in catalogs of 20,000 models, and 300 bulletins that each name them all.

### For the owner to decide
The first two are among the slips that README.md says go unnoticed, but its examples don't suggest them.

7. **One code left out of a year's list shifts the dates, and can hide a bulletin with no warning.** In the example, leave the last letter, `K`, off the year codes. The server starts quietly, and `WM-410 MFC01234` is dated 1996 or 2005, with no SB-204. It should be 1996 or 2006, with SB-204 possible. Codes written with no spaces, as `ABCDEFGHJK`, are accepted too, and then that plate gets `no-reading`. So does a slip in the months, with `B` typed again for `C`. Should a repeated code, or a list of just one, get a warning? A sample plate and its date in each layout could catch all three.
8. **Two factory names that look the same can hide a bulletin, with no warning.** Give a model two runs at `Querétaro`, in a layout with no factory code. Write one `é` as U+00E9, and the other as `e` and U+0301, as pasted text may have it. The catalog is accepted, a bulletin for the first spelling is left out for the second run's plates, and their true `factory` clue in the first spelling gets `clue-conflict`. A zero-width space, a byte-order mark, or `Łódź` and `ŁÓDŹ` hide the bulletin too. Should those be refused, as `Marion` and `marion` are?
9. **A four-digit year takes about ten times the memory, and misses the README's timings.** Take 20,000 models with two runs of 16 years each, stamped with `year_digits`, a week and a sequence number. Going from a `width` of 2 to 4 takes the server from 57 MB to 530 MB. A second try for an O takes 0.1 to 0.2 s, where the README says 5 to 25 ms, and an unreadable serial number on 100 models takes 1 s, where it says up to 0.2 s. With ten runs each, the server needs 2.6 GB and 8 s to start. An unreadable serial number on 200 such models is then `busy` even on an idle server, though it takes 2 s with two digits.
