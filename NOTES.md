# Notes

## Open questions
SPEC.md is a short brief, so these were decided without the owner.

- **What does a blank stand for?** Exactly one character, in the model or in the serial. A technician who can't tell how many characters are worn away has to ask once for each length.
- **When does an unreadable character "change the answer"?** When reading that one character, as something that it could really be, would rule out a listed build or settle a possible bulletin. A character that only matters once another is known is named after that one has been supplied.
- **Which weeks does a week code count?** ISO 8601 weeks, and the year code beside it is the week's year. A maker that counts weeks from January 1 would need a new kind of field.
- **How does a bulletin say what it covers?** By models, factories, one range of build dates and one range of sequence numbers, all of which have to hold. One with several ranges has to be entered as several bulletins, and each is judged alone.
- **Who may ask?** Anyone who can reach the port. The catalog is taken to be public, and replies are neither signed nor encrypted.

## Rules that must always hold
A *reading* of a plate is an appliance that could be carrying it: a model, a factory, a layout, a build day and a sequence number that agree with every legible character and with the production history.

1. A bulletin is marked certain only if it applies under every remaining reading of the plate.
2. Build dates always fall within the model's production years.
3. Supplying a missing character never adds a new possibility.
4. My appliance's real build date is never left out, and nor is a bulletin that applies to it.
5. I'm sent back to look at an unreadable character exactly when it could change the answer.
6. I never mistake part of an answer, or a plate that fits nothing, for "no bulletins".
7. Nobody can use the server to flood someone else: a reply is at most three times the size of its request.
