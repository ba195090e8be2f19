# Notes

## Rules that must always hold
A *reading* of a plate is an appliance that could be carrying it: a model, a factory, a layout, a build day and a sequence number that agree with every legible character and with the production history. The *remaining* readings are those that also agree with every clue in the request. If a reply has `misread` lines, its readings are those of the corrected plate. A `doubtful` line is a warning, and not a possibility or a part of the answer in rules 3 and 5.

1. A bulletin is marked certain only if it applies under every remaining reading of the plate.
2. Build dates always fall within the model's production years.
3. Supplying a missing character never adds a new possibility, and a clue never adds a build date.
4. I don't lose my appliance or its bulletins:
   - If I typed the plate rightly and no clue of mine is wrong, my appliance's real build date is never left out, whichever year its maker stamps beside the week, and no bulletin that it needs is left out or set aside.
   - Even a wrong clue never hides a bulletin. With or without clues, a `PLATE` answer lists the same bulletins, and only their kinds differ.
   - If my serial number has no real O or I, my clues are true, and my only slips are O for 0 and I for 1, an answer includes my appliance or has `doubtful` lines.
5. Once I've read every blank that a reply names, reading the others can't change the answer, except to remove a set-aside bulletin or to show that a clue is wrong. I'm only sent back to a blank that could change it, by itself or with others, and never for the sake of a set-aside bulletin or a `doubtful` line. Despite this, a blank that's read as a real O or I can lose a correction.
6. Under any remaining reading, a possible bulletin applies exactly when all of its shown conditions are met.
7. A plate that has a reading as I typed it is never corrected, and an answer tells me of every character that was changed to get it.
8. I never mistake part of an answer, a plate that fits nothing, or clues that leave no reading, for "no bulletins".
9. Nobody can use the server to flood someone else: a reply is at most three times the size of its request.
10. However many heavy plates another address sends, my plate waits for at most one of them in its queue. If it fits one model, with or without blanks, it never waits for the searches of plates that fit several, even from my own address.
11. If a bulletin can reach no appliance built so far, I'm told when the server starts, and I'm never told so of one that can.
12. A catalog that contradicts one of its samples is never served.

## Other rules

### Answers
- Today is the server's date in UTC. Nothing was built after it, even in a run whose `to` date is later.
- The second try, with digits for a serial number's O's and I's, isn't made where it would break rule 3, or rule 4 by changing a real letter. This goes by the appliances built so far whose model names and serial numbers are as long as the plate's, even if the model with blanks would be `too-vague`. Some O or I of the plate has to be in a place where none of them can have that letter. And if one of them can have the digit there, changing any letter that could be real has to make no difference to whether it fits.
- Builds are listed by model in the catalog's order, then by when each run began, then by date. Runs are never merged, so a date that fits two layouts is listed under each, and a blank that tells them apart is named.
- Bulletins of each kind are listed in the catalog's order.
- A possible bulletin's conditions are taken in the order model, factory, build date, sequence number, and one is shown if some remaining reading fails it while meeting all the earlier ones. Models and factories are only named if they have a remaining reading that needs the bulletin, in the order in which those come among the builds. Whether a condition is shown goes by the bulletin's own models and factories, and not just by those that its `only` lines name. So its dates are shown even if they only rule out a model that has no line.
- A blank is named exactly when some character that it could be would rule out a build or settle a possible bulletin, or when two remaining readings differ only in that character and a bulletin applies to just one of them.
- An `only` line shows an end that's written in the catalog even if it rules nothing out, as in `"sequence_from": 0`.

### Requests
- A datagram gets no reply if it's over 1,200 bytes, or doesn't begin with `DECODE` and a valid id.
- Each IPv4 address or IPv6 /64 may send 200 datagrams at once, and 100 a second after that. The rest get no reply.
- Searches take turns, in three queues: for legible models, for models with a blank that fit at most one, and for those that fit several. Only the model's name decides which, and not the serial number or the clues. A model with a blank first takes a short turn in a fourth queue, to see how many it fits. Each IPv4 address or IPv6 /64 has one place in each queue, so its own searches there run one after another.
- A request is answered with `busy` if its waits and its search take over 5 seconds in all. So a plate that fits one model can still be `busy`, behind others that do.
- While 10,000 requests are waiting, no more are read, so others may get no reply.

### The catalog
- A catalog is refused for an unknown field, a repeated name, a range that ends before it begins, overlapping runs of one model with the same factory and layout, a run whose layout is missing or has no code for its factory, or a bulletin that names an unknown model or a factory that built none of its models. How a layout's fields fit together is only checked once a run uses it.
- A sample's serial number is written in capitals, like a model's name in the catalog. Its date is only compared with the runs, and not with today.
- When two factories' names are compared, a no-break space or any other Unicode space counts as a space. Case goes by Unicode's rules and by Turkish ones, so `ß` is `ss`, and `i`, `I` and the Turkish `ı` and `İ` are one letter. A `factory` clue that isn't UTF-8 names no factory.
- Layout names and bulletin ids are one word of up to 64 bytes. Factory names and titles are one line of up to 200.
