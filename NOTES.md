# Notes

## Open questions
None.

## Rules that must always hold
These hold with any dictionary.

1. Every key that I typed and didn't take back is in the manuscript, wherever the output goes, and however the session was stopped and resumed. Each character is kept, corrected or discarded, and the footnotes give my line back exactly.
2. Whatever I type, unless it's blank, I get a grammatical poem, and each of its letters comes from a key that was pressed. He adds none.
3. Until the editor has a theory, no poem that he could have written has fewer or nearer corrections than the one I get.
4. A theory never takes him more than a little further from what I typed, and never makes him correct a faultless line.
5. A published poem never changes without a new edition, and the old edition stays as it was.
6. A poem that I've been shown is never lost, whether to a crash or to a second kitten at another terminal.
7. He has just his own words, and those that I've taught this collection and not forgotten.
8. Teaching and forgetting change no published page, nor the career. The dictionary is saved before he answers, and another session uses it from its next line.
9. However long a key is held, it takes only a few columns of a quotation in a footnote, on any page that he publishes now.
10. On a new page, a theme that I've given a word wins over his.
11. If I only keep asking for `/revise`, he comes to rest.

## Other rules
### Lines
- A line is a command only if its first word is exactly one. With the wrong arguments it prints the help. A misspelled command is published.
- A line's ending, and a byte-order mark at the start of piped input, aren't part of the line. A line that isn't UTF-8 is refused, and the session goes on.
- The keyboard is US QWERTY. A character that isn't on it is further away than any key.

### Pages
- A capital counts as kept, and is printed as the verse needs. A run of kept spaces is printed as one gap.
- "Indoor", like "mere", stands only before a noun, with or without another adjective between. Odd sense, as in "I hug me", is the poet's privilege. He trusts what I teach, so `/teach verb be` allows "I did be".
- A name takes no determiner or adjective. It has a capital in the verse, the title, its footnote's heading, Professor Dachshund's paragraph and `/career`. A poem is titled for its first name.
- A footnote names its changes in the order typed, each with its reason.
- In a quotation, a control character, one that's invisible or looks like a space, a combining accent, or one of ‹ › ⟨ is written by its number, as in ⟨U+0009⟩. A quotation keeps all its spaces, and is never broken across rows.
- Each quotation in a footnote, in its heading or its argument, counts its own runs, with no commas, and the argument is wrapped by its shortened text. `/original` counts nothing, and leaves every digit as it is.
- An old page is printed as it was published, even with an earlier grammar's English, an invisible character left bare, or a held key spelled out, until `/revise` replaces it. Only its wrapping isn't part of it, so a later release may break a footnote's rows differently.

### Theories and editions
- A period opens when a theme is in two of three consecutive poems, and in more of them than the present period's theme. None of the three may be among the present period's first four. A period is named for its theme and for how its first poem was typed.
- In a new line he looks for the present period's theme, until that period has six poems, and for the top favorite that hasn't had one of the last four periods. In `/revise` he looks for each poem's own period's theme and the top favorite. Either way, every name counts as a word on those themes, though one with no theme makes no favorite or period.
- A theory's reading is taken only if it has more words on those themes. If the words differ, if only by a name's capital, the page gives the nearest reading too. It lists the themes that he looked for and the poem has, and then the poem's names in the order that they appear, each once.
- Only I call for a new edition, and new poems join the present one. The career is worked out from that edition, so a revision may redraw the periods. `/revise` measures its bending from the nearest reading, so editions can't drift, and replaces a page only if its verse changes, whatever its title, themes or footnotes would now be.
- Where `/revise` would repeat an edition that has stood since the dictionary last changed, he says `I stand by every word of edition N.` Those include the present one, and the one that stood when it changed, but not one that lacks a poem. Teaching an entry that he already has, or forgetting a word that he hasn't, is no change. A file from an earlier release counts from the edition that it's at.

### The dictionary
- Only `noun` and `adjective` take "a" or "an" in `/teach`, and only `noun`, `verb` and `transitive` take a slash. In `/teach noun an love`, "an" is the article. The limit of 20 letters is on what I spell, so a form in -s that he makes may be longer.
- An entry is for the word before its slash, so `/forget geese` doesn't remove `goose/geese`. `/forget` prints the help unless it's given one spelling of 2 to 20 letters. An entry that's replaced keeps its place, even in a full dictionary, and each is printed as I gave it.
- A theme passes between my word and his by spelling and kind, and "indoor" counts as one of his adjectives. A theme that I give takes any such form of his, so `/teach noun mice love` takes his plural "mice", and `/teach verb lay love` his past tense. But those forms lend no theme, so `/teach noun mice` gets none from his "mouse". A theme that's lent covers my form in -s too. If two of my entries give one form different themes, he may count it toward either.

### The terminal
- Backspace, Ctrl-W and Ctrl-U take back a character, a word and the line, and what's taken back wasn't typed. Ctrl-D or Ctrl-@ leaves on an empty line, and Ctrl-D does nothing elsewhere. Ctrl-C or Ctrl-\ ends the session and Ctrl-Z suspends it, once he has answered the lines before it. Any other key is part of the line.
- After `fg`, whether it was Ctrl-Z or a signal from outside that stopped him, the line that I was typing is shown again, and I can go on with it.
- Once he has waited two seconds for another session, he says `Another session has the collection. I am waiting.` From then until his turn comes, Ctrl-C or Ctrl-\ ends the session within a second, and he says `That line was not taken.` Lines that he hasn't answered then change nothing. Ctrl-Z suspends it without waiting for his answer, and after `fg` he carries on. One of those keys that I pressed before his message acts as soon as he's said it. Other keys are kept for afterwards, in order, and are shown then. Both messages go only to the terminal. Left alone, he waits as long as it takes.
- A pipe or a file gets the greeting and his answers, with no echoed keys, carriage returns or terminal codes. Each row on the screen begins at the margin, and the terminal is left as he found it.

### The file
- A collection that can't be read or saved ends the session with exit code 1. One that can't be read is never overwritten.
