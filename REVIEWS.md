# Reviews

## 2027-01-09, of ec6fc7d

### Bugs, worst first
**1. A theme that I give loses to his, whenever he's looking for his.** Enter these in a new collection:

    milk
    ham
    jam
    /teach mass tuna love
    tuna
    i need tuna
    tunsxvz
    /career

- Right: "tuna" counts toward love. The ticket and NOTES.md both say "A theme that I give wins over his", with no exception. So `/career` should find love in at least two poems, and hunger shouldn't be his reason for reading "tuna".
- Seen: `/career` says `hunger, found in 6 of the 6 poems ("tuna", "milk", "ham", "jam")`, and never mentions love. No. 6 is bent from "fun sags" to "Tuna", for "the poet's preoccupation with hunger". Nothing says that the entry was passed over. If it's taught before he has a theory, "tuna" counts toward love until he looks for hunger, and one essay then cites it under both.
- The earlier ticket's "he keeps his own use too" could be read as allowing this. If that's what the owner wants, NOTES.md needs the exception.

**2. A blank Braille cell is quoted bare (minor).** The input is `printf '\342\240\200milk\n'`, which begins with U+2800, a character that's often pasted as a blank.
- Right: `‹⟨U+2800⟩milk›`. NOTES.md says that a character that's invisible or looks like a space is written by its number.
- Seen: `‹⠀milk›` and `I reject ‹⠀›`, which a reader would rebuild with a space.

### For the owner to decide
- **A held arrow, Delete or function key isn't counted.** It sends several characters, so it makes no run. At a terminal, "milk" and 300 repeats of ← give a poem of 151 words ("Milk laps odd odd cod…") on a page of 769 rows, where 300 j's give a few rows. All 18 such keys that I tried gave 650 to 1,800 rows. Each quotation is short, so rule 9 holds to the letter, but a kitten lies on these keys too.
- **`/revise` may never settle.** Publish `clfrkbdumghoioek`, `lawxhnqnzrqj`, `nkcdbskxixobe` and `vwwoqsnllyxrzp`. Each of 40 `/revise`s then issues an edition, and from the third on, No. 1 swaps between "Cod runs into pork" and "Cod rubs high pork". Of 180 drawn collections of 30 poems, 11 hadn't settled after eight. No rule forbids it.
- **An old file can be closed to the previous release without a new page.** After `/forget zz` on a copy of src/spelled_out.json, he says "You never taught me that word", and the build of c52a6f8 refuses the file that it read before. README.md only warns of this once a page is published. Nothing is lost.
- **Giving one of his irregular words a theme teaches him a wrong form.** After `/teach noun mouse love`, "the mouses sleep" is published as typed. README.md does say that the form is regular unless I spell it.
- **A second session that waits over 10 s is told to "end the run that has it"** (the lock), by the library. The first session is only thinking about a long line, which isn't saved yet. Left alone, both publish.

### Tried, and found right
- 2,160 drawn lines of words, mashing, runs of 9 to 12, digits, ×, brackets and control characters, with and without a dictionary. Before and after six `/revise`s, a separate reader rebuilt each line from the printed headings, and the arguments matched the tallies. Edition 1 never changed.
- Each printable key held 400 times, with and without a theory, and all of Unicode's spaces, controls, format characters and nonspacing marks in a quotation.
- A file that's empty, cut short, someone else's, behind a link or a dangling link, or in a missing folder. Two sessions at once, the program piped into itself, a full output device, a byte-order mark, CR LF, bad UTF-8, and extreme numbers for `/read`.
- At a terminal: the control keys, erasing over accents, typing before he starts, and a line of 5,419 characters.
- Lines of 100,000 characters take 6 s, or 30 s with a theory. 1,500 poems take 15 s, and revising them 6 s.

## 2027-01-09, of 6eae139

A second look at the same code, so all of the above still stands.

### Bugs, worst first
**1. Once a session has been stopped from outside, long lines are cut short without warning.** Run `tmp/main` from bash. From another terminal, send its job `kill -TSTP` or `kill -STOP`, and then resume it with `fg`. Type "the cat sleep", 5,400 s's, " on me" and Enter.
- Right: a manuscript of 5,419 characters that ends in " on me", as there is before the stop, or after a Ctrl-Z. Rule 1 says that every key is in the manuscript, and NOTES.md that a line at a terminal may be of any length.
- Seen: a manuscript of 4,095 characters. The rest is gone for good, and nothing says so. Every later long line in that session is cut too, even after a Ctrl-Z and another `fg`, and each line is shown twice. `tmp/main | tee log` does the same.

**2. A period that NOTES.md calls for doesn't open (minor).** Enter these in a new collection:

    milk
    ham
    jam
    the cat
    slumber
    warm milk
    jam
    /works

- Right: a Slumber Period from No. 5. Sleep is in two of Nos. 4 to 6, and hunger, the present theme, is in one. The Hunger Period would have had its four poems. That's all that NOTES.md asks.
- Seen: Nos. 1 to 7 are all the Hunger Period. Likewise milk, ham, jam, cod, slumber, repose has opened no period by No. 6, though it has by No. 7 if "tuna" follows "cod". Of 120 drawn collections of 20 poems, 11 had other periods than NOTES.md gives.
- All 120 fit a stricter rule, that none of the three poems is among the present period's first four. The test "a period opens where NOTES.md says, and nowhere else" asks for that one too. If it's what the owner wants, NOTES.md needs to say it.

**3. A Ctrl-D that's typed in mid-line before he starts is published as another character (minor).** Run `sleep 2; tmp/main`, and during the wait type "mi", Ctrl-D, "lk" and Enter.
- Right: `‹milk›`, with no liberties. NOTES.md says that Ctrl-D does nothing except on an empty line.
- Seen: `‹mi⟨U+0000⟩lk›`, with 8 liberties for rejecting a character that nobody typed.

**4. Backspace can take back two keys, if the last wasn't UTF-8 (minor).** At a terminal, send "milk", the byte 0xA3 (£ in Latin-1), Backspace and Enter.
- Right: `‹milk›`, by rule 1, since the k wasn't taken back.
- Seen: the manuscript is "mil".

### For the owner to decide
- **A suspended batch leaves the next session with no way out.** Run `tmp/main < lines.txt > log` on 500 lines, press Ctrl-Z, run `tmp/main` and enter "milk". He waits for the suspended job, and Ctrl-C, Ctrl-\, Ctrl-Z, Ctrl-D and `/quit` all do nothing, so I can't reach the shell to resume it. After 72 s I killed him from outside. NOTES.md does say that those keys wait for his answer, but here none can come.
- **Teaching one of his words as another kind takes its theme away.** His "fish" is a mass noun. After `/teach noun fish`, which allows "a fish", the lines "fish", "i see the fish" and "my fish" leave him with no theory. Untaught, they open a Hunger Period. That follows from the rules on ties and on "the same kind", but it's the surprise that the ticket removed for "tuna".
- **Some more doubtful English is faultless:** "I am lone", "Cats reside", "I exist home" and "The vermin is dead". The first is like "I am mere", which the owner called a fault, though that ticket also said that the rest of his grammar stays.
- **A log that's sent to the collection's own file spoils it.** After `echo /works | tmp/main a.json >> a.json`, he can't read the file until the added rows are cut out by hand.

### Tried, and found right
- Job control in bash: `bg` and then `fg`, starting with `&`, Ctrl-Z under `sh -c` or `time`, or with no shell at all. Also resizing the window, closing it while he thinks, pasted CR LF, and 3,000 Enters and Backspaces.
- 150 piped sessions ended at random by KILL, TERM, INT or HUP. No poem that was shown was lost, and no later session was held up. Two sessions of 200 poems at once, one of them through a link, kept all 400.
- As the file: a folder, a loop of links, a name of 255 bytes or one that isn't UTF-8, and his own input. Its permissions are kept. Also closed input or output, and a caller that waits for each answer.
- 800 drawn lines, each read with and without a theory, half of them with names taught. He owned up to all 377 changed readings, with the right rival and price, and changed nothing else. In the 120 collections he announced just the periods that `/works` lists.
- Lines of 40,000 characters in Cyrillic, Chinese, emoji, digits, stops, blanks or controls take under 7 s. With 5,000 poems (14 MB), a new one takes 0.13 s, and `/revise` 47 s. Piping all 5,000 in took four and a half minutes.
