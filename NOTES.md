# Notes

## Open questions
- **May `save` replace a record that exists?** It doesn't here. Replacing one would drop the fields
  that the schema doesn't know, and merging might mix two clients. `edit` changes a record.
- **What if two versions give one tag different meanings?** If their kinds differ, each version
  treats the other's value as unrecognized. If the kinds agree, it looks like a renamed field, and
  nothing can tell the two apart. So a schema must never give an old tag to a new field.
- **Do several computers edit one file at the same moment, over a network?** This assumes not.
  Edits on one computer take turns. Across computers, that depends on the shared disk's locks.

## Rules that must always hold
1. Any version of the schema can open a record that any other version wrote.
2. An edit changes only the fields that I name. A field that my version doesn't recognize survives
   byte for byte.
3. What I save is what I get back. "Checked, nothing to change" never turns into "not taken", or
   the other way round.
4. If a save is cut off, I have the whole old record or the whole new one.
5. A damaged file is reported. It's never shown as measurements, and never saved over.
6. When two edits run at once, neither is lost.
