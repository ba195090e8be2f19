# Reading the Serial Plate

A UDP server that decodes appliance serial numbers. Send it a model and a serial number, with `?` for each unreadable character. It replies with the possible factories and build dates, the service bulletins that apply, and the unreadable characters that are worth another look.

    stet build
    tmp/main --listen 127.0.0.1:9000 --catalog example/catalog.json

Then, in bash:

    exec 3<>/dev/udp/127.0.0.1/9000
    printf '%-400s' 'DECODE 7 WM-410 ?FC012??' >&3
    dd bs=1200 count=1 status=none <&3

    PLATE 7 1/1 2eca6111
    bulletin certain SB-101 Replace the fill hose
    bulletin possible SB-204 Lid switch can overheat
    only SB-204 factory Marion
    only SB-204 built 2006-02-01 2008-12-31
    blank serial 1
    build WM-410 1996-03-01 1996-03-31 letters Marion
    build WM-410 2006-03-01 2006-03-31 letters Marion
    build WM-410 2006-03-01 2006-03-31 letters Clyde

The year letter F comes around every ten years, and the model was in production in both 1996 and 2006. The lid switch only matters if it was built at Marion, in the later year. The first character, which is the factory's, could rule that out. The last two don't matter.

## The protocol
A request is one datagram, padded with spaces to between 400 and 1,200 bytes. The padding keeps a forged request from earning a much larger reply. If no reply comes, send it again.

    DECODE ID MODEL SERIAL [PAGE] [CLUE ...]

ID is up to 16 letters and digits of your choice, which the reply repeats. MODEL and SERIAL are each up to 64 letters, digits, `-`, `/`, `.` and `?`, in either case. [Clues](#clues) are described below.

A reply is one datagram of at most 1,200 bytes of UTF-8 lines. It begins `PLATE ID PAGE/PAGES CHECKSUM`, and goes on with these, in this order:

| Line | Meaning |
|-|-|
| `misread serial N DIGIT` | Character N, counting from 1, was typed as O or I and [taken as this digit](#an-o-or-an-i-typed-for-a-digit). The other lines are for the corrected plate. |
| `doubtful serial N DIGIT` | Character N was typed as O or I and believed, but [may be this digit](#a-plate-thats-in-doubt). Look at it again, or send it as a blank. The other lines are for the plate as typed. |
| `bulletin certain ID TITLE` | It applies under every remaining reading of the plate. Without clues, they all remain. |
| `bulletin possible ID TITLE` | It applies under some remaining readings, but not all. |
| `bulletin set-aside ID TITLE` | It applies under some reading of the plate, but the clues rule out every such reading. |
| `only ID model MODEL`, `only ID factory FACTORY` | That possible bulletin only applies to this model, or at this factory. If it has several such lines, any one of the models will do, and any one of the factories. |
| `only ID built FIRST LAST`, `only ID sequence FIRST LAST` | It only applies to these build dates, or these sequence numbers. `-` is an end that the catalog leaves out. |
| `blank model N`, `blank serial N` | Reading character N, counting from 1, could change the answer, by itself or with other blanks. Once all of these are read, the rest can't change it, except to remove a set-aside bulletin or to show that a clue is wrong. They can also change the `misread` and `doubtful` lines, and one that's read as a real O or I can lose a correction. |
| `build MODEL FIRST LAST LAYOUT FACTORY` | It could have been built there on any day from FIRST to LAST. |

A possible bulletin applies exactly when all that its `only` lines say is so. Its conditions are taken in the order model, factory, build date, sequence number, and one is shown if some remaining reading fails it while meeting all the earlier ones. Models and factories are only named if they have a remaining reading that needs the bulletin, in the order in which those come among the builds.

If PAGES is over 1, ask for the other pages, in any order, with the plate as you typed it and the same clues. CHECKSUM is the CRC-32, in hex, of all the pages without their first lines. If it differs between two pages, the catalog or the date has changed, so start again.

Otherwise the reply is `ERROR ID REASON`, which says nothing about bulletins:

| Reason | Meaning |
|-|-|
| `unknown-model` | No model in the catalog fits. |
| `no-reading` | A model fits, but the serial number fits none of its production, even with digits for its O's and I's. Check for a misread character. |
| `doubtful-letter` | The serial number only fits with digits for its O's and I's, but one of those letters could be real, so it's [in doubt](#a-plate-thats-in-doubt). Look at those characters again, or send them as blanks. |
| `clue-conflict` | The plate has readings, but none agrees with every clue. That includes a factory that the catalog lacks. |
| `too-vague` | Over 200 models fit. Read more of the model. |
| `busy` | There was no time for the search. Try again, with fewer requests at once or with more of the model. |
| `too-short`, `bad-request`, `no-such-page` | The request isn't padded, is malformed, or asks for a page past the last. |

## An O or an I typed for a digit
A plate that has no reading is tried once more, with every O in its serial number taken as 0 and every I as 1, in either case. If that has a reading, the reply is for the corrected plate, and begins with a line for each change, from left to right. So `DECODE 7 DW-77 C6I218O0` gets:

    misread serial 3 1
    misread serial 7 0
    bulletin certain SB-318 Replace the power cord
    build DW-77 2016-03-21 2016-03-27 weekly Clyde

The plate alone decides whether it's tried again. Clues then apply to the corrected plate, and can get `clue-conflict`. An error has no `misread` lines.

These slips aren't forgiven, so send a character that you aren't sure of as a blank:

- Any slip that leaves the plate with a reading as it was typed. That plate is believed, with a warning if it's [in doubt](#a-plate-thats-in-doubt).
- A slip in the model, a digit typed for a letter, or another look-alike such as B for 8.
- A slip in a serial number that also has a real O or I among its codes. It's all of the letters or none.
- An O or an I in a place where it could be real, as a code or in an `other` field. That goes by every appliance built so far whose model name and serial number are as long as yours. If I stands for September, `DW-77 C?I21800` is answered with Septembers, so `DW-77 C6I21800` gets `doubtful-letter`, since supplying a character must never add a build. Such a letter is only changed along with one that can't be real, and only if that makes no difference. [NOTES.md](NOTES.md) has the exact rule.

### A plate that's in doubt
A plate is *in doubt* if it isn't corrected, and yet taking every O in its serial number as 0 and every I as 1 gives a reading that it lacks as typed. Clues play no part in that. Nobody can tell which you meant, so it's answered as typed, after a line for each O and I, from left to right. If I stands for September, `DECODE 7 DW-77 C?I21800` gets these lines, and then the Septembers:

    doubtful serial 3 1
    blank serial 2

**Such an answer may be for another appliance, and lack your bulletins.** Look at those characters again, or send them as blanks. The lines are warnings, and not possibilities, so no blank is named for their sake. An error has none. A plate that's in doubt and has no reading gets `doubtful-letter`, whatever its clues.

## Clues
A request may end with clues, in any order, and each at most once:

| Clue | Meaning |
|-|-|
| `from=DATE` | It was built on or after DATE. A part's date stamp suggests this. |
| `to=DATE` | It was built on or before DATE. A purchase date gives this. |
| `factory=NAME` | It was built there. Leave the spaces out of the factory's name. Any other [spelling of it](#the-catalog) will do. |

DATE is like `2006`, `2006-03` or `2006-03-15`. A year or a month means its first day for `from`, and its last for `to`. An unknown, repeated or empty clue, a malformed or impossible date, or `from` after `to` gets `bad-request`.

Only the readings that agree with every clue remain, and the builds, the blanks, the `only` lines and the certain and possible bulletins all go by those. So a range of build dates is cut at a clue's date. If the motor of the washer above is stamped 2005, `DECODE 7 WM-410 MFC01234 from=2005` settles the lid switch:

    bulletin certain SB-101 Replace the fill hose
    bulletin certain SB-204 Lid switch can overheat
    build WM-410 2006-03-01 2006-03-31 letters Marion

Clues can be wrong, since parts get replaced. So a clue never hides a bulletin, and one that it rules out is listed as `set-aside`. No blank is named for that bulletin's sake. `unknown-model`, `too-vague`, `no-reading` and `doubtful-letter` go by the plate alone.

## The catalog
The catalog is a JSON file with three lists, and is read once, at the start. [example/catalog.json](example/catalog.json) is a small, made-up one. If it's malformed or contradicts itself, the server says where and exits with 2. Dates are written as `2006-03-01`, and every range includes both ends.

It's also refused if its runs spell one factory in two ways, such as `Marion` and `marion`. Two names are spellings of one factory if they differ only in spaces, in the case of any letter, in whether an accented letter is one character or two, or in invisible formatting characters (Unicode's category Cf). Accents still count, so `Querétaro` and `Queretaro` are two factories. Look-alikes from other alphabets, such as a Cyrillic `о` for an `o`, aren't caught.

A bulletin may be entered ahead of its run, so one that covers nothing only gets a warning. It covers nothing if it applies to no appliance that the runs could have built up to the day of the start, with a sequence number that the layout has room for. Before it listens, the server writes a line to standard error for each, in the catalog's order:

    plates: warning: bulletin SB-318 covers nothing built so far

To check the codes and the runs, give a model some plates that you're sure of:

    {"name": "WM-410", "samples": [{"serial": "MFC01234", "built": "2006-03-15"}], "runs": [...]}

The catalog is refused, naming the model and the serial number, unless one of that model's runs covers that day and could stamp that serial number on it. A sample has no blanks, is never corrected, and changes no answer. **A slip that no sample shows still goes unnoticed.** This one shows a `K` left off the example's year codes, but the same plate from 1996 wouldn't.

Other slips go unnoticed too, and can hide a bulletin: a wrong date or number that still covers something, say, or a run at `Marrion` whose layout has no factory code.

- **`layouts`** each have a `name`, and the `fields` of a serial number from left to right. One may also have `"calendar_year": true`, as described below.
- **`models`** each have a `name` and their production `runs`. A run has a `factory`, a `layout`, a `from` date and, unless it's still going, a `to` date. A model may also have `samples`, each with a `serial` and a `built` date.
- **`bulletins`** each have an `id`, a `title` and `models`. They may be narrowed by `factories`, `built_from`, `built_to`, `sequence_from` and `sequence_to`.

| A field's `type` | Its other members |
|-|-|
| `factory` | `codes`, from each factory's name to its code |
| `year` | `codes`, such as `"A B C"`, and `start`, a year that has the first code. They repeat before and after it. |
| `year_digits` | `width`, for the year's last 1 to 4 digits |
| `month`, `week`, `day`, `day_of_year` | None for a number with leading zeros, or else 12, 53, 31 or 366 `codes`. A week can't be combined with the other three. |
| `sequence` | `width`, up to 15 digits. Every layout has exactly one. |
| `text` | `text`, which is always the same |
| `other` | `width`, for characters that could be anything |

`week` is only for ISO 8601 weeks, so a maker that counts its weeks from January 1 can't be entered with it. The year beside a week is the week's own, which is the year of its Thursday, so December 30, 2024 is `2501`. With `"calendar_year": true` the layout's year fields show the build day's calendar year, and that day is `2401`. In a layout with no week, they always do.

These timings are for a catalog of 20,000 models and no bulletins. Each model has ten runs of 16 years, at ten factories, and they share one layout: a year of two or four digits, a week and a sequence number. The server starts in about 0.2 s, and takes about 105 MB. A legible plate takes about 4 ms, and a second try for an O or an I adds about 10 ms, or 70 ms if the models have 2,000 layouts among them. A plate that fits 100 models takes 0.2 s. If its serial number is all blanks, that's 0.5 s with two digits and 0.9 s with four. A plate with an O or an I that isn't corrected takes one more search, to see whether it's in doubt.

A plate that fits one model never waits for the searches of those that fit several, even from its own address.

## Limits
- A blank is exactly one character. If you can't tell how many are worn away, ask once for each length.
- A bulletin has one range of dates and one of sequence numbers. One with more has to be entered as several bulletins, and each is judged alone.
- Anyone who can reach the port may ask, and replies are neither signed nor encrypted.
- Addresses aren't checked, so a forger can use up someone else's quota and turns. Heavy plates from 15 addresses at full quota delay those in the same line by a second, and from 50 they cost all callers about half of their replies.

## What's proved, and what's tested
A *reading* is a production run, a day and a sequence number that agree with every legible character. It *remains* if it also agrees with every clue. If a reply has `misread` lines, its readings are those of the corrected plate.

The proofs take the catalog and the legible characters to be right. A mistyped plate that fits some other appliance gets that appliance's answer, so it can miss a bulletin that yours needs. Only an O for a 0 and an I for a 1 are warned of. The proofs also don't rule out a panic or a slow search, and they take the standard library's own claims as given.

**The answer.** For any catalog, plate and clues, it's proved that:

- A bulletin is certain only if it applies under every remaining reading, and possible if it applies under some but not all. It's set aside if it only applies under readings that don't remain, and left out only if it applies under none.
- Build dates fall within the model's production runs, and never after today. They're exactly the days that fit the plate and the clues.
- With or without clues, the same bulletins are listed, and clues add no build date. True clues keep the appliance's real build date, and set aside no bulletin that it needs.
- Under any remaining reading, a possible bulletin applies exactly when all of its `only` lines are met. Those lines are just the ones that [the protocol](#the-protocol) describes.
- With the same clues, supplying missing characters adds no build and no bulletin, and never turns a certain bulletin into a possible one. That holds even if either plate is corrected.
- A blank is named exactly when some character that it could be would rule out a build or settle a possible bulletin, or when two remaining readings differ only in that character and a bulletin applies to just one of them.
- Once every named blank has been read, reading the others changes no build, no certain or possible bulletin and no condition, unless a misread character or a wrong clue leaves no reading at all. This is only proved where no O or I is corrected.

**Corrections.** It's proved that:

- A plate that has a reading as it was typed is answered as typed, whatever its clues.
- One that has none is tried again with every O and I in its serial number changed, and nothing else. The exception is where one of those letters [could be real](#an-o-or-an-i-typed-for-a-digit), even on another model, and then it may be left as it is.
- A corrected answer begins with a `misread` line for each O and I, and one that's in doubt with a `doubtful` line for each. There are no other such lines.
- If your only slips are O for 0 and I for 1, your clues are true and the plate is corrected, then your appliance is one of its remaining readings.
- If your serial number has no real O or I, those are your only slips and your clues are true, an answer either has your build and every bulletin that you need, as certain or possible, or has a `doubtful` line for each O and I.

**The reply.** It's proved that:

- The plate, the clues and the page that are looked up are the ones in the request, before any correction, with a year or a month standing for its first or last day, and today is the clock's date in UTC when the request is handled.
- Every line is true of the plate, and no bulletin, condition, blank or build date is missing. The pages hold all of those lines, and each has the number of pages and their checksum.
- A `PLATE` reply always comes from a finished search that found a remaining reading. Any other reply is an `ERROR`.
- A request that's well formed gets `busy` exactly when its search was given up. Otherwise `unknown-model` is for exactly those that fit no model, `too-vague` for those that fit over 200, `no-reading` only for a plate with no reading either as typed or with digits, `doubtful-letter` only for one that's in doubt and has no reading, and `clue-conflict` only for one that has readings but none that remains.
- Searches wait in queues, where senders take turns. A plate's models are only counted, and its readings only found, in its sender's own turn. A plate that fits one model never shares a queue with the searches of plates that fit several. Checking whether an O or an I could be real also happens in that turn, but that isn't proved.
- A datagram gets at most one reply, which goes to its sender and is at most three times its size, and at most 1,200 bytes. It's only sent if the sender's quota allows it, and two senders share a quota exactly when they have the same IPv4 address or IPv6 /64.

**The catalog.** Once its JSON has been decoded, it's proved of any catalog that's accepted that:

- No run or bulletin is lost, changed or made up, and a bulletin keeps which ends of its ranges were left out.
- On every day, a layout stamps what its fields say. That includes ISO weeks, the year beside them and the day of the year, which are worked out from the standard library's year, month and day.
- Each sample is a whole serial number that one of its model's runs could stamp on its day.
- The bulletins that are found to cover nothing are exactly those that do, in order. None of them is in any plate's answer on that day.

**These are only tested:**

- Decoding the JSON, and which catalogs are refused for reasons other than their samples.
- Which datagrams are accepted as requests, including which clues are refused, and how an error's reason is spelled.
- Which names are spellings of one factory, in the catalog and in a `factory` clue.
- The order of a reply's lines, that none is repeated, that neighboring days are joined into one range, and that a page ends with a whole line.
- That where an O or an I is corrected, reading the unnamed blanks can only add `misread` lines, change `doubtful` ones or turn the reply into `no-reading` or `doubtful-letter`. Each can happen when a blank is rightly read as a real O or I.
- That a correction is only held back where it would add a possibility, or could leave out the real appliance, for that plate or for one with more blanks, even one that would be `too-vague`.
- That turns are fair, that one queue doesn't hold up another, that a search is only given up when time runs out, and how many datagrams a quota allows. No test sends from a real IPv6 address.
- Starting and stopping, and that the catalog that's served is the one in the file.
- That each bulletin found to cover nothing gets its warning, and that they're judged as of the day of the start.

The tests also compare whole replies with a slow model, which stamps the plate of every appliance in random catalogs with every kind of field.

That each line fits in a page is checked on every reply. The catalog's limits on names and titles are what keep it so, and they're tested.

## The code
In src/, `main` runs the socket, `protocol` reads and writes datagrams, `clues` reads a request's clues, `misreads` corrects or doubts an O or an I, and `turns` shares out the helper threads. `answer` puts together the work of `decode`, `bulletins`, `conditions` and `blanks`. `catalog_file` and `layout_file` read the catalog, and `coverage` finds the bulletins to warn of.

Four modules only define the terms of the claims: `readings` for an answer, `corrections` for which plate is answered for and which is in doubt, `statements` for a reply's lines and `stamps` for a layout's fields. The slow models are in answer.tests and replies.tests, and makers.tests makes the random catalogs.
