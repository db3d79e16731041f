# The Kitten's Collected Works

Type a line of keyboard nonsense, or have a kitten do it. A devoted editor finds the nearest grammatical poem, and publishes it with footnotes that defend each correction. As the works accumulate he discovers themes and periods, and begins to find what he expects.

## Publishing a poem
Build the program, and give it a line. This example is for a new collection, so run it where there's no collected-works.json yet. Later poems get higher numbers, and his theories may change how he reads them.

    stet build
    echo 'asdfghjkl;' | tmp/main

```text
No. 1. Concerning the Hill

    A¹ deft² hill;³
    [Here the poet was called away.]

 1. a] ‹a›
    So in the manuscript.
 2. deft] ‹sdfg›
    For ‹s› read d, a neighbor, and so much more beautiful. For ‹d› read e,
    the very next key. For ‹g› read t, its neighbor, at which the poet was
    plainly aiming.
 3. hill] ‹hjkl;›
    For ‹j› read i, one key away; the desk is known to slope. For ‹k› read l,
    next door. Keats needed more help than this.

10 characters: 5 kept, 5 corrected, 0 discarded. Liberties taken: 15.
```

Join the quotations that head the footnotes, and you have the line again. A footnote counts a run of ten or more of one character, so 300 j's and "kl" are quoted as `‹j×300kl›`. Digits after a × are always a count. If you typed one there, or straight after a counted run, it's written by its number, so twelve j's and a 3 are `‹j×12⟨U+0033⟩›`.

## A session
Run `tmp/main` by itself for a session. The works are kept in collected-works.json, or in the file that you name, as in `tmp/main toddler.json`. Every line that isn't blank is a poem, apart from these commands:

| Type | For |
|-|-|
| `/works` | the table of contents |
| `/read 1` | poem 1, with its footnotes |
| `/read 1 1` | poem 1 as it stood in edition 1 |
| `/original 1` | the line behind poem 1, rebuilt from its footnotes and spelled out in full |
| `/career` | his theory of the poet's themes and periods |
| `/revise` | a new edition, in the light of that theory |
| `/teach name Miso` | a new word for his dictionary (see below) |
| `/words` | the words that you've taught him, oldest first |
| `/forget Miso` | striking out each entry for that word |
| `/help`, `/quit` | this list, and the way out |

If you keep asking for `/revise`, he comes to rest, since he never goes back to the verses of an edition that has stood since the dictionary last changed.

Several sessions may share a file. Each poem is read in the light of all those before it, so a second session may have to wait until he has finished with the first one's line. At a terminal he says so after two seconds. You can then press Ctrl-C to leave without that line, or Ctrl-Z to suspend him.

To keep a record of a session, run `tmp/main | tee log`. Lines of any length arrive whole, and the keys work as usual. The log has his answers, and what you type is only on the screen.

## Teaching him your own words
Each collection has a dictionary of up to 200 entries, which is kept in its file. Add one with `/teach KIND [a|an] WORD [THEME]`, in either case:

    /teach name Miso
    /teach noun a unicorn
    /teach noun goose/geese hunt

- KIND is `name`, `noun`, `mass` (like "milk"), `adjective`, `verb` (like "sit"), `transitive` (like "chase"), `adverb` or `cry`. Teaching the same word and kind again replaces its entry.
- A `noun` or an `adjective` takes "a" or "an" by its first letter, unless you say which.
- Each spelling is 2 to 20 letters, a to z. A `noun`, `verb` or `transitive` gets a regular form in -s, unless you spell one after a slash.
- THEME is hunger, sleep, hunt, night, water, love, sorrow, ruin or home. If you give none, and he has that word of his own as the same kind, yours takes his theme. So after `/teach mass tuna`, "tuna" still counts toward hunger. If you give one, each form of your entry counts toward it and not toward his, until you `/forget` the word. His other forms and kinds keep his theme.

He uses a taught word like his own of that kind, and keeps his own use of it too. A name stands wherever "the cat" could, and gives the poem its title. Whenever he's looking for a theme, he looks for every name as well. Published pages stay as they are until `/revise`, which rereads them with the words that he has then.

## What "nearest" means
The nearest poem takes the fewest liberties, among those that his grammar (src/grammar.stet) can make from his vocabulary (src/lexicon.txt) and the words that you've taught him. Ties go to the fewest words, and then to the most taught ones.

| To | Costs |
|-|-:|
| keep a letter, a space after a word, or punctuation that fits | 0 |
| discard a repeat of a held key | 1 |
| correct a key to its neighbor | 3, and 4 for each further key |
| discard a key that touches the one before or after it | 4 |
| discard any other space | 5 |
| discard anything else | 8 |

## Limits
**Poems and words**
- Some doubtful English passes, such as "I am lone".
- A held arrow key isn't counted, since it sends several characters, and so it makes a very long page.
- The blank Braille cell, U+2800, is quoted bare, though it looks like a space.
- Teaching one of his words as another kind, as in `/teach noun fish`, takes no theme from it.
- `/teach noun mouse love` allows "mouses", unless you spell `mouse/mice`.
- An ordinary line takes about a hundredth of a second. A nap of 100,000 characters takes about 35 seconds and 250 MB, or a little over two minutes if the dictionary is full of 20-letter adjectives.

**The collection's file**
- Output that's appended to the collection's own file spoils it.
- Its pages are printed as the file has them, even if someone has put terminal codes there, so only open one from someone you trust.
- Once this release has saved a file, an earlier release may refuse it, and then leaves it as it is.

**The terminal**
- A Ctrl-D that's typed in mid-line before he starts is taken for Ctrl-@, and so is part of the line.
- Ctrl-Z ends a session that has no controlling terminal.
- Under dash, after a stop from outside, `fg` has to end with Ctrl-J.
- A paste of over 4,095 bytes in the instant after `fg` may be cut.
- If you type ahead while `tee` is more than a hundredth of a second behind him, your keys may be shown in front of its row.

## How sure it is
### Proved
These hold with any dictionary, for every page that he adds, whether it's new or revised:
- Each character of the line is marked once, as kept, corrected or discarded. The footnotes hold stretches that join up to exactly that line, name each correction and run of discards, and count each run of ten or more of one character. The tally adds up those marks and their costs.
- Each word is his own or comes from the dictionary, and each of its letters is a typed character, in the order typed. He adds only his note that the poet was called away.
- A theory costs at most 6 more liberties, and at most a quarter more, than the reading that he'd find without one. It never corrects a line that he'd have kept whole. The first three poems are first published with no theory.

These are proved too:
- No page of an edition that's out is changed or removed, and none is added to an earlier edition.
- `/revise` issues an edition just when its verses differ from those of every edition that has stood since the dictionary last changed.
- `/teach` and `/forget` change no page, and only the entries for their word. A change to the collection is announced only after the call that saves it has succeeded.
- A theme that you gave to a spelling and kind wins over his, and any other word keeps its own.
- A theme is a favorite just when it's in two poems, of at least three, and periods begin at least four poems apart.
- In his grammar, "did" takes a plain verb other than "be", a word such as "mere" needs a noun, and a name stands just where "the cat" may.
- Backspace takes back just the character that ends the line, or one byte if that isn't UTF-8.

The proofs cover calls that return, a footnote's text before it's wrapped and printed, and the collection before it's written to its file. They trust the code that reads a line, measures the distance between keys, picks the reason for a discard, says which characters can be seen, files each word under its kind and theme, and finds the reading with no theory. `stet prove --list-claims` prints every claim.

### Checked on every call
A reading has to follow his grammar, and a new edition has to have the same manuscripts as the last. A file is refused if a page quotes nothing, its editions couldn't have come out in that order, a poem has two manuscripts, or its dictionary couldn't have been taught. A saved page's text and tally aren't checked again.

### Only tested
- Every line gets a poem, and the reading with no theory is the nearest. That's compared with an exhaustive search on lines of up to 13 characters, and with a quicker model on lines of up to 120.
- The distances between keys and the reasons for discards are right. Each word and form is filed under the right kind, and an entry gives him the right forms and hands them its theme.
- The printed footnotes show every character, let you rebuild the line, and admit to just the changes that were made. An old page is printed as it was published.
- He finds the themes and periods, reads a poem with the ones that he picked, and owns up when they change its words.
- Commands are told from poems, and titles, verses and answers are laid out as they should be.
- A line typed at a terminal arrives whole, even if he's stopped and resumed, and you can get out while he waits. That was tried only on Linux.
- The collection survives crashes, a failing disk and several sessions at once, and old files still open.

## Working on it
`stet prove` proves the claims, and `stet test --scripts` runs the tests. Each module's tests are beside it in src/, those of whole sessions are in src/scenarios/, and the scripts in test/ try the built program. To run one terminal scenario, name it, as in `PROGRAM=tmp/main test/terminal.py editing_keys`. NOTES.md has the rules that this page leaves out.
