# Notes

## Open questions about the spec
- May the editor add a letter that nobody typed? The spec has only kept, corrected and discarded, so he may not.
- How far is "a limited amount"? Here it's the cost of two slips to a neighboring key, at most.
- Who calls for a new edition? Here the user does, and the old editions can still be read.
- Which keyboard? Here it's US QWERTY.

## Rules that must always hold
1. Every character that I typed is kept, corrected or discarded, and the footnotes give my line back exactly.
2. Whatever I type, unless it's blank, I get a grammatical poem, and each of its letters comes from a key that was pressed.
3. Until the editor has a theory, no poem that he could have written has fewer or nearer corrections than the one I get.
4. A theory never takes him more than a little further from what I typed, and never makes him correct a faultless line.
5. A published poem never changes without a new edition, and the old edition stays as it was.
6. A poem that I've been shown is never lost, whether to a crash or to a second kitten at another terminal.
