# Notes

## Open questions
None.

## Rules that must always hold
1. Every key that I typed and didn't take back is in the manuscript, wherever the output goes, and however the session was stopped and resumed. Each character is kept, corrected or discarded, and the footnotes give my line back exactly.
2. Whatever I type, unless it's blank, I get a grammatical poem, and each of its letters comes from a key that was pressed. He adds none.
3. Until the editor has a theory, no poem that he could have written has fewer or nearer corrections than the one I get.
4. A theory never takes him more than a little further from what I typed, and never makes him correct a faultless line.
5. A published poem never changes without a new edition, and the old edition stays as it was.
6. A poem that I've been shown is never lost, whether to a crash or to a second kitten at another terminal.
7. He has just his own words, and those that I've taught this collection and not forgotten. With an empty dictionary, he reads every line as he did before he could be taught. Rules 1 to 6 hold with any dictionary.
8. Teaching and forgetting change no published page, nor the career. The dictionary is saved before he answers, and another session uses it from its next line.
9. However long a key is held, it takes only a few columns of a quotation in a footnote, on any page that he publishes now.
10. Counting changes no verse, title or tally.
11. On a new page, a theme that I've given a word wins over his.
12. If I only keep asking for `/revise`, he comes to rest.

## Other rules
- "Did" never takes "be". "Mere" and "indoor" stand only before a noun, with or without another adjective between. Odd sense, as in "I hug me", is the poet's privilege. But he trusts what I teach, so `/teach verb be` allows "I did be".
- A page that was published under an earlier grammar stays as it is, until `/revise` corrects it in a new edition.
- A capital counts as kept, and is printed as the verse needs. A run of kept spaces is printed as one gap.
- The keyboard is US QWERTY. A character that isn't on it is further away than any key. A line that isn't UTF-8 is refused, and the session goes on.
- A line's ending, and a byte-order mark at the start of piped input, aren't part of the line.
- At a terminal a line may be of any length. Backspace, Ctrl-W and Ctrl-U take back a character, a word and the line, and what's taken back wasn't typed. If the line doesn't end in a whole UTF-8 character, Backspace takes back one byte. Ctrl-D or Ctrl-@ leaves on an empty line, and Ctrl-D does nothing elsewhere, except that one typed in mid-line before he starts is taken for Ctrl-@. Ctrl-C or Ctrl-\ ends the session and Ctrl-Z suspends it, once he has answered the lines before it, unless he's waiting for another session. After `fg`, whether it was Ctrl-Z or a signal from outside that stopped him, typing works as before, and the line that I was typing is shown again. With no controlling terminal, Ctrl-Z ends the session. Any other key is part of the line.
- At a terminal, once he has waited two seconds for another session, he says `Another session has the collection. I am waiting.` From then until his turn comes, Ctrl-C or Ctrl-\ ends the session within a second, and he says `That line was not taken.` Lines that he hasn't answered then change nothing. Ctrl-Z suspends it, and after `fg` he carries on. One of those keys that I pressed before his message acts as soon as he's said it. Other keys are kept for afterwards, in order, and are shown then. Both messages go only to the terminal. Left alone, he waits as long as it takes.
- What I type is shown on the terminal. A pipe or a file gets the greeting and his answers, with no echoed keys, carriage returns or terminal codes. The terminal is left as he found it.
- In a quotation, a control character, one that's invisible or looks like a space, a combining accent, or one of ‹ › ⟨ is written by its number, as in ⟨U+0009⟩. The blank Braille cell is an exception, and is quoted bare. A page that was published with one bare stays as it is. A quotation keeps all its spaces, and is never broken across rows.
- In a footnote's heading and its argument, a run of ten or more of one character is written as that character, × and the length, with no commas. Each quotation counts for itself, and the argument is wrapped by its shortened text. A digit that comes straight after a count or a typed × is written by its number. So twelve j's and a 3 are ‹j×12⟨U+0033⟩›. `/original` counts nothing, and leaves every digit as it is.
- A page that was published before he counted isn't counted, in its headings or its arguments. `/revise` counts it only if its verse changes.
- A footnote's wrapping isn't part of a published poem. The saved text never changes, but a later release may break its rows differently.
- A footnote names every character of its stretch that was corrected or discarded, in the order typed, with the reason.
- Of equally near poems, he takes one with the fewest words, and of those, one with the most taught words, unless a theory prefers another.
- A line is a command only if its first word is exactly one. With the wrong arguments it prints the help. A misspelled command is published.
- A theme is a favorite once it's in two poems, and there are at least three poems.
- A period opens when a theme is in two of three consecutive poems, and in more of them than the present period's theme. None of the three may be among the present period's first four. A period is named for its theme and for how its first poem was typed.
- In a new line he looks for the present period's theme, until that period has six poems, and for the top favorite that hasn't had one of the last four periods.
- Whenever he's looking for a theme, also in `/revise`, every name counts as a word on it. A name with no theme makes no favorite or period.
- A theory's reading is taken only if it has more words on those themes. If the words differ, if only by a name's capital, the page gives the nearest reading too. It lists the themes that he looked for and the poem has, and then the poem's names in the order that they appear, each once.
- Only the user calls for a new edition. `/revise` rereads each poem with the words that he has then, for its own period's theme and the top favorite. The limit on bending is measured from the nearest reading, so editions can't drift. A page is replaced only if its verse changes, whatever its title, themes or footnotes would now be.
- He issues no edition whose verses, for all its poems, are just those of one that has stood since the dictionary last changed. That includes the present one, and the one that stood when it changed, but not one that lacks a poem. He says `I stand by every word of edition N.` instead. Teaching an entry that he already has, or forgetting a word that he hasn't, is no change. A file from an earlier release counts from the edition that it's at.
- New poems join the present edition. The career is worked out from that edition, so a revision may redraw the periods.
- A collection that can't be read or saved ends the session with exit code 1. One that can't be read is never overwritten. That includes one with a page that quotes nothing, with editions that he couldn't have issued in that order, with two manuscripts for one poem, or with a dictionary that has an impossible entry, two for the same word and kind, or more than 200.
- Only `noun` and `adjective` take "a" or "an" in `/teach`, and only `noun`, `verb` and `transitive` take a slash. In `/teach noun an love`, "an" is the article. The limit of 20 letters is on what I spell, so a form in -s that he makes may be longer.
- An entry is for the word before its slash, so `/forget geese` doesn't remove `goose/geese`. `/forget` prints the help unless it's given one spelling of 2 to 20 letters.
- An entry with no theme takes the theme of his own word of that spelling and kind, for its form in -s too, and is still printed as I gave it. "Indoor" counts as one of his adjectives. A word that's only one of his forms in -s or his past tenses lends no theme, so `/teach noun mice` takes none from his "mouse".
- If my entry has a theme, each form that it gives counts toward that theme as that kind of word, whatever he's looking for, also in `/revise`. That goes by spelling and kind, so `/teach noun mice love` takes his plural "mice" too, and `/teach verb lay love` his past tense. Other kinds and forms keep his theme, and `/forget` gives it back. If two of my entries give one form different themes, he may count it toward either.
- A name stands wherever "the cat" could, with no determiner or adjective. It has a capital in the verse, the title, its footnote's heading, Professor Dachshund's paragraph and `/career`. A poem is titled for its first name.
