# Reading the Serial Plate

This is a UDP server for repair technicians who have a worn serial plate and a weak signal. A phone sends it an appliance's model and serial number, with `?` for each unreadable character. It replies with the possible factories and build dates, the service bulletins that apply, and the unreadable characters that are worth another look.

A *reading* of a plate is an appliance that could be carrying it, given the model's production history. The server makes three promises, and [each is proved](#what-is-proved):

1. A bulletin is marked certain only if it applies under every remaining reading of the plate.
2. Build dates always fall within the model's production years.
3. Supplying a missing character never adds a new possibility.

## Try it
Build the server, and start it with the example catalog:

    stet build
    tmp/main --listen 127.0.0.1:9000 --catalog example/catalog.json

In another terminal, ask about a washer from bash:

    exec 3<>/dev/udp/127.0.0.1/9000
    printf '%-400s' 'DECODE 7 WM-410 ?FC012??' >&3
    dd bs=1200 count=1 status=none <&3

The reply is:

    PLATE 7 1/1 2eca6111
    bulletin certain SB-101 Replace the fill hose
    bulletin possible SB-204 Lid switch can overheat
    only SB-204 factory Marion
    only SB-204 built 2006-02-01 2008-12-31
    blank serial 1
    build WM-410 1996-03-01 1996-03-31 letters Marion
    build WM-410 2006-03-01 2006-03-31 letters Marion
    build WM-410 2006-03-01 2006-03-31 letters Clyde

The year letter F comes around every ten years, and the model was in production in both 1996 and 2006. The lid switch only matters if it was built at Marion, in the later year. The first character, which is the factory's, could rule that out. The last two don't matter.

## The protocol
### Requests
A request is one datagram, padded with spaces to between 400 and 1,200 bytes, so that a forged one can't earn a much larger reply. If no reply comes, send it again. [NOTES.md](NOTES.md#requests) has the quotas, and says which datagrams are ignored.

    DECODE ID MODEL SERIAL [PAGE] [CLUE ...]

ID is up to 16 letters and digits of your choice, which the reply repeats. MODEL and SERIAL are each up to 64 letters, digits, `-`, `/`, `.` and `?`, in either case. Clues may come in any order, each at most once:

| Clue | Meaning |
|-|-|
| `from=DATE` | It was built on or after DATE. A part's date stamp suggests this. |
| `to=DATE` | It was built on or before DATE. A purchase date gives this. |
| `factory=NAME` | It was built there. Leave the spaces out of the name. Any [spelling of it](#refusals-and-warnings) will do. |

DATE is like `2006`, `2006-03` or `2006-03-15`. A year or a month means its first day for `from`, and its last for `to`.

The readings that agree with every clue *remain*, and the answer goes by those, so a range of build dates is cut at a clue's date. Clues can be wrong, since parts get replaced, so a bulletin that they rule out is still listed, as `set-aside`.

### Answers
A reply is one datagram of at most 1,200 bytes of UTF-8 lines. An answer begins `PLATE ID PAGE/PAGES CHECKSUM`, and goes on with these lines, in this order. Characters are counted from 1.

| Line | Meaning |
|-|-|
| `misread serial N DIGIT` | Character N was typed as O or I, and [taken as this digit](#an-o-or-an-i-typed-for-a-digit). The other lines are for the corrected plate. |
| `doubtful serial N DIGIT` | Character N was typed as O or I, and may be this digit. The other lines are for the plate as typed. |
| `bulletin certain ID TITLE` | It applies under every remaining reading. |
| `bulletin possible ID TITLE` | It applies under some remaining readings, but not all. |
| `bulletin set-aside ID TITLE` | It only applies under readings that the clues rule out. |
| `only ID model MODEL`, `only ID factory FACTORY` | That possible bulletin only applies to this model, or at this factory. If it has several such lines, any one of the models will do, and any one of the factories. |
| `only ID built FIRST LAST`, `only ID sequence FIRST LAST` | It only applies to these build dates, or these sequence numbers. `-` is an end that the catalog leaves out. |
| `blank model N`, `blank serial N` | Reading character N could change the answer, by itself or with other blanks. |
| `build MODEL FIRST LAST LAYOUT FACTORY` | It could have been built there on any day from FIRST to LAST. |

A possible bulletin applies exactly when all that its `only` lines say is so. Once the named blanks are read, the others can only remove a set-aside bulletin, show that a clue is wrong, change the `misread` and `doubtful` lines, or lose a correction by being a real O or I.

If PAGES is over 1, ask for the other pages, in any order, with the plate as you typed it and the same clues. CHECKSUM is the CRC-32, in hex, of all the pages without their first lines. If it differs between two pages, the catalog or the date has changed, so start again.

### Errors
Any other reply is `ERROR ID REASON`, which says nothing about bulletins. The first four reasons go by the plate alone, whatever its clues.

| Reason | Meaning |
|-|-|
| `unknown-model` | No model in the catalog fits. |
| `too-vague` | Over 200 models fit. Read more of the model. |
| `no-reading` | A model fits, but the serial number fits none of its production, even with digits for its O's and I's. Check for a misread character. |
| `doubtful-letter` | The serial number only fits with digits for its O's and I's, but one of those letters could be real. |
| `clue-conflict` | The plate has readings, but none agrees with every clue. That includes a factory that the catalog lacks. |
| `busy` | There was no time for the search. Try again, with fewer requests at once or with more of the model. |
| `too-short` | The request isn't padded. |
| `bad-request` | The request is malformed. That includes an unknown, repeated or empty clue, an impossible date, and `from` after `to`. |
| `no-such-page` | The page is past the last. |

### An O or an I typed for a digit
The server considers taking every O in the serial number as 0 and every I as 1. It's all of the letters or none, and clues play no part in the choice. There are three outcomes:

- The plate is **corrected** if it has a reading with digits and none as typed, unless a letter that could be real holds the correction back. Clues then apply to the corrected plate. An answer begins with a `misread` line for each change, from left to right, so `DECODE 7 DW-77 C6I218O0` begins with `misread serial 3 1` and `misread serial 7 0`.
- It's **in doubt** if it isn't corrected, and yet digits would give a reading that it lacks as typed. It's answered as typed, after a `doubtful` line for each O and I from left to right, or gets `doubtful-letter` if it has no reading. **Such an answer may be for another appliance, and lack your bulletins.** Look at those characters again, or send them as blanks.
- Otherwise it's **believed**, and answered as typed.

A letter could be real if any appliance built so far could have it in that place, as a code or in an `other` field, and has a model name and a serial number as long as yours. Such a letter is only changed along with one that can't be real, and only if that makes no difference. [NOTES.md](NOTES.md#answers) has the exact rule.

No other slip is forgiven, whether it's in the model, a digit for a letter, or B for 8. So send a character that you aren't sure of as a blank.

## The catalog
### Format
The catalog is a JSON file with three lists, and is read once, at the start. [example/catalog.json](example/catalog.json) is a small, made-up one. Dates are written as `2006-03-01`, and every range includes both ends.

- **`layouts`** each have a `name`, and the `fields` of a serial number from left to right.
- **`models`** each have a `name` and their production `runs`, and may have [`samples`](#samples). A run has a `factory`, a `layout`, a `from` date and, unless it's still going, a `to` date.
- **`bulletins`** each have an `id`, a `title` and `models`. They may be narrowed by `factories`, `built_from`, `built_to`, `sequence_from` and `sequence_to`.

| A field's `type` | Its other members |
|-|-|
| `factory` | `codes`, from each factory's name to its code |
| `year` | `codes`, such as `"A B C"`, and `start`, a year that has the first code. They repeat before and after it. |
| `year_digits` | `width`, for the year's last 1 to 4 digits |
| `month`, `week`, `day`, `day_of_year` | None for a number with leading zeros, or else 12, 53, 31 or 366 `codes`. A week can't be combined with the other three. |
| `sequence` | `width`, up to 15 digits. Every layout has exactly one. |
| `text` | `text`, which is always the same |
| `other` | `width`, for characters that could be anything |

`week` is only for ISO 8601 weeks, and not for weeks counted from January 1. The year beside it is the year of its Thursday, so December 30, 2024 is `2501`. If the layout has `"calendar_year": true`, its year is the build day's calendar year, and that day is `2401`. A layout with no week always shows the calendar year.

### Samples
To check the codes and the runs, give a model some plates that you're sure of:

    {"name": "WM-410", "samples": [{"serial": "MFC01234", "built": "2006-03-15"}], "runs": [...]}

The catalog is refused, naming the model and the serial number, unless one of that model's runs covers that day and could stamp that serial number on it. A sample has no blanks, is never corrected, and changes no answer.

**A slip that no sample shows goes unnoticed, and can hide a bulletin.** This sample shows a `K` left off the example's year codes, but the same plate from 1996 wouldn't. Nor does anything catch a bulletin's wrong date or number that still covers something, or a run at `Marrion` whose layout has no factory code.

### Refusals and warnings
If the catalog is malformed or contradicts itself, the server says where and exits with 2. [NOTES.md](NOTES.md#the-catalog) lists the causes.

It's also refused if its runs spell one factory in two ways, such as `Marion` and `marion`. Two names are spellings of one factory if they differ only in spaces, in case, in whether an accented letter is one character or two, or in invisible formatting characters (Unicode's category Cf). Accents still count, so `Querétaro` and `Queretaro` are two factories. Look-alikes from other alphabets, such as a Cyrillic `о` for an `o`, aren't caught.

A bulletin may be entered ahead of its run, so one that covers nothing only gets a warning. It covers nothing if it applies to no appliance that the runs could have built by the day of the start, with a sequence number that the layout has room for. Before it listens, the server writes a line to standard error for each, in the catalog's order:

    plates: warning: bulletin SB-318 covers nothing built so far

## Speed
These timings are for 20,000 models and no bulletins. Each model has ten runs of 16 years, at ten factories, and they share one layout: a year, a week and a sequence number. The server starts in about 0.2 s, and takes about 105 MB.

| Plate | Time |
|-|-|
| It's legible. | 4 ms |
| It gets a second try for an O or an I. | 10 ms more, or 70 ms if the models have 2,000 layouts |
| It has an O or an I that isn't corrected. | One more search |
| It fits 100 models. | 0.2 s |
| It fits 100 models, and its serial number is all blanks. | 0.5 s with a two-digit year, and 0.9 s with four |

A plate that fits one model never waits for the searches of those that fit several, even from its own address.

## Limits
- An answer can be too long to fetch on a weak signal. With a worn day code, one model's answer can run to over a hundred pages, and each page repeats the whole search. The bulletins come before the builds, but the checksum can't be checked without every page.
- A blank is exactly one character. If you can't tell how many are worn away, ask once for each length.
- A bulletin has one range of dates and one of sequence numbers. One with more has to be entered as several bulletins, and each is judged alone.
- Anyone who can reach the port may ask, and replies are neither signed nor encrypted.
- Addresses aren't checked, so a forger can use up someone else's quota and turns. Heavy plates from 15 addresses at full quota delay those in the same queue by a second, and from 50 they cost all callers about half of their replies.

## What is proved
**The three promises are proved** for any catalog, plate and clues. No build date is after today, which is the server's date in UTC. The third promise means that, with the same clues, no build or bulletin is added and no certain bulletin becomes possible, even if either plate is corrected.

The proofs take the catalog and the legible characters to be right, so a mistyped plate that fits another appliance gets that appliance's answer. They don't rule out a panic or a slow search, and they take the standard library's own claims as given. With those limits, these are proved too:

- **Answers are true and complete.** They have exactly the builds, bulletins, conditions and blanks that this page and NOTES.md describe, for the plate, the clues and the page that were asked for. The pages hold every line, with their count and checksum. Where no O or I is corrected, reading the unnamed blanks changes no build, condition, or certain or possible bulletin, unless it leaves no reading.
- **Clues hide nothing.** They remove no bulletin and add no build date. True clues keep your build, and set aside no bulletin that you need.
- **An O or an I is handled as described.** If those are your only slips and your clues are true, a corrected answer includes your appliance. If your serial number also has no real O or I, any answer includes it or has `doubtful` lines.
- **An error is never passed off as an answer.** A `PLATE` reply comes from a finished search that found a remaining reading, and a request that's accepted only gets an error for the reason given above.
- **Replies are limited, and searches are queued.** A datagram gets at most one reply, and only within the quota of its IPv4 address or IPv6 /64. The reply goes to the sender, and is at most 1,200 bytes and three times the datagram's size. Models are only counted, and readings only found, in the sender's own turn, and a plate that fits one model never shares a queue with searches that fit several.
- **The catalog is taken as written.** Once its JSON is decoded, no run or bulletin is lost, changed or made up, each layout stamps what its fields say, and each sample agrees with a run. The bulletins that are found to cover nothing are exactly those that do.

## What is only tested
The tests compare whole replies with a slow model, which stamps the plate of every appliance in random catalogs. These parts have tests, but no proof:

- **Reading input.** That covers the JSON, which requests are accepted, which catalogs are refused for reasons other than a sample, and which names are spellings of one factory.
- **A reply's form.** Its lines come in order and aren't repeated, neighboring days are joined, a page ends with a whole line, and errors are spelled as shown. That each line fits in a page is checked on every reply.
- **The edges of a correction.** The tests show what reading the unnamed blanks of a corrected plate can change, and that a correction is only held back where it could add a possibility or lose the real appliance, for that plate or one with more blanks.
- **Sharing the server.** Turns are fair, one queue doesn't hold up another, a search is only given up when time runs out, and a quota allows what it should. No test sends from a real IPv6 address, and nothing proves that the check for a real O or I is made in the sender's turn.
- **Starting and stopping.** The catalog that's served is the file's, and each bulletin that covers nothing on the day of the start gets its warning.

To check a change, run `stet prove --thorough` and then `stet test --thorough --scripts`.

## The code
[NOTES.md](NOTES.md) has the rules that a change has to keep. These modules are in src/:

| Job | Modules |
|-|-|
| Serving | `main` runs the socket. `protocol` reads a request, with `plate` and `clues`, and writes its reply or one of the `refusals`. `lookup` picks its queue in `turns`, and has `pages` cut out its page. |
| Writing an answer | `report` asks `misreads` whether a plate is believed, corrected or in doubt, and has `wording` write the lines. |
| Finding an answer | `answer` puts together the work of `decode`, `bulletins`, `conditions` and `blanks`. |
| The catalog | `catalog_file` and `layout_file` read it into the types of `catalog` and `layout`. `coverage` finds the bulletins to warn of. |
| Dates and numbers | `days`, `calendar` and `sequence` do the arithmetic. |
| The terms of the claims | `readings` is for answers, `corrections` for O's and I's, `statements` for a reply's lines and `stamps` for a layout's fields. None of them runs. |

The longer proofs are in src/proofs/. The whole server is tested in src/main.tests and src/scenes/, and test/run.stet runs the real build on large catalogs. The slow models are in answer.tests and replies.tests, and makers.tests makes the random catalogs. The slow models and the terms of the claims look like copies of the code, and are kept apart from it so that one slip can't change both.
