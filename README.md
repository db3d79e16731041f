# The Kitten's Collected Works

Type a line of keyboard nonsense, or have a kitten do it. A devoted editor finds the nearest grammatical poem, and publishes it with footnotes that defend each correction. As the works accumulate he discovers themes and periods, and begins to find what he expects.

    stet build
    echo 'asdfghjkl;' | tmp/main

```text
No. 1. Concerning the Hill

    A¹ deft² hill;³
    [Here the poet was called away.]

 1. a] ‹a›
    So in the manuscript.
 2. deft] ‹sdfg›
    For ‹s› read d, a neighbor, and so much more beautiful. For ‹d› read e,
    the very next key. For ‹g› read t, its neighbor, at which the poet was
    plainly aiming.
 3. hill] ‹hjkl;›
    For ‹j› read i, one key away; the desk is known to slope. For ‹k› read l,
    next door. Keats needed more help than this.

10 characters: 5 kept, 5 corrected, 0 discarded. Liberties taken: 15.
```

Join the quotations that head the footnotes, and you have the line again.

A footnote counts a run of ten or more of one character, so 300 j's and "kl" are quoted as `‹j×300kl›`. Digits after a × are always a count. If you typed one there, or straight after a counted run, it's written by its number, so twelve j's and a 3 are `‹j×12⟨U+0033⟩›`. A page that was published before he counted stays spelled out, until `/revise` changes its verse.

Run `tmp/main` by itself for a session. The works are kept in collected-works.json, or in the file that you name, as in `tmp/main toddler.json`. Every line that isn't blank is a poem, apart from these:

| Type | For |
|-|-|
| `/works` | the table of contents |
| `/read 1` | poem 1, with its footnotes |
| `/read 1 1` | poem 1 as it stood in edition 1 |
| `/original 1` | the line behind poem 1, rebuilt from its footnotes and spelled out in full |
| `/career` | his theory of the poet's themes and periods |
| `/revise` | a new edition, in the light of that theory |
| `/teach name Miso` | a new word for his dictionary (see below) |
| `/words` | the words that you've taught him, oldest first |
| `/forget Miso` | striking out each entry for that word |
| `/help`, `/quit` | this list, and the way out |

`/revise` never goes back to the verses of an edition that has stood since the dictionary last changed, so if you keep asking, he comes to rest.

A collection's file is trusted. Its pages are printed as the file has them, even if someone has put terminal codes there, so only open one from someone you trust. Several sessions may share a file, but each poem is read in the light of all those before it, so a second session may wait until he has finished with the first one's line. At a terminal he says so after two seconds. You can then press Ctrl-C to leave without that line, or Ctrl-Z to suspend him. Once this release has saved a file, an earlier release may refuse it, and then leaves it as it is.

To keep a record of a session, run `tmp/main | tee log`. Lines of any length arrive whole, and the keys work as usual. The log has his answers, and what you type is only on the screen. Each row begins at the margin, unless you type ahead and `tee` is more than a hundredth of a second behind him. Your keys may then be shown in front of its row.

## Teaching him your own words
Each collection has a dictionary of up to 200 entries, which is kept in its file. Add one with `/teach KIND [a|an] WORD [THEME]`, in either case:

    /teach name Miso
    /teach noun a unicorn
    /teach noun goose/geese hunt

- KIND is `name`, `noun`, `mass` (like "milk"), `adjective`, `verb` (like "sit"), `transitive` (like "chase"), `adverb` or `cry`. Teaching the same word and kind again replaces its entry.
- A `noun` or an `adjective` takes "a" or "an" by its first letter, unless you say which.
- Each spelling is 2 to 20 letters, a to z. A `noun`, `verb` or `transitive` gets a regular form in -s, unless you spell one after a slash.
- THEME is hunger, sleep, hunt, night, water, love, sorrow, ruin or home. If you give none, and he has that word of his own as the same kind, yours takes his theme. So after `/teach mass tuna`, "tuna" still counts toward hunger. If you give one, each form of your entry counts toward it and not toward his, until you `/forget` the word. His other forms and kinds keep his theme.

He uses a taught word like his own of that kind, and keeps his own use of it too. A name stands wherever "the cat" could, and gives the poem its title. Whenever he's looking for a theme, he looks for every name as well. Published pages stay as they are until `/revise`, which rereads them with the words that he has then.

## What "nearest" means
The nearest poem takes the fewest liberties, among those that his grammar (src/grammar.stet) can make from his vocabulary (src/lexicon.txt) and the words that you've taught him. Ties go to the fewest words, and then to the most taught ones.

| To | Costs |
|-|-:|
| keep a letter, a space after a word, or punctuation that fits | 0 |
| discard a repeat of a held key | 1 |
| correct a key to its neighbor | 3, and 4 for each further key |
| discard a key that touches the one before or after it | 4 |
| discard any other space | 5 |
| discard anything else | 8 |

## Limits
- A Ctrl-D that's typed in mid-line before he starts is taken for Ctrl-@, and so is part of the line.
- The blank Braille cell, U+2800, is quoted bare, though it looks like a space.
- Ctrl-Z ends a session that has no controlling terminal.

## How sure it is
**Proved, of every page that he adds to the collection,** whether it's new or revised, and with any dictionary:
- Every character of the line is marked once, as kept, corrected or discarded, and the stretches that the footnotes hold join up to exactly that line. That you can read it back from the printed quotations, counts and all, is only tested.
- Each letter of the verse is a typed character, kept or corrected, in the order typed. He adds no words but his note that the poet was called away. Outside a word nothing is corrected, and only a space or one of `. , ; : ! ?` is kept.
- Each word is one of his own, or comes from an entry that's in the collection's dictionary at the time. Which forms an entry gives him is only tested.
- Each footnote names every correction and every run of discards in the stretch that it quotes. That a change made twice is named twice is only tested.
- A footnote's quotations, in its heading and its argument, count every run of ten or more of one character, and spell out the rest. A counted run takes at most 36 bytes, however long it is. A key that sends several characters, as an arrow does, makes no run and isn't counted.
- The tally counts those same marks, so it adds up to the length of the line, and its liberties are the sum of their costs.
- Those liberties are at most 6 more, and at most a quarter more, than in the reading that he'd find with no theory. If that reading keeps every character, so does the page. The first three poems are published with no theory.

**Also proved**
- Neither publishing nor a new edition changes or removes a page of an edition that's out, or adds one to an earlier edition.
- `/revise` issues an edition just when its verses differ from those of every edition that has stood since the dictionary last changed. Otherwise it changes nothing.
- Teaching and forgetting change no page of any edition, and publishing and revising don't change the dictionary.
- `/teach` replaces the entry for the same word and kind in its place, or else adds one at the end, and is refused only if that would make 201. `/forget` removes just the entries for that word, and keeps the order of the rest.
- At a terminal, Backspace takes back just the UTF-8 character that ends the line, or one byte if there's none.
- A name may stand just where "the cat" may, and takes no determiner or adjective.
- In his grammar, "did" is always followed by a plain verb other than "be", and a word such as "mere" by a noun, with at most one adjective between. That each word is filed under the right kind is only tested, and he trusts you on the ones that you teach.
- Whatever he's looking for, a word in his reading has the theme that you gave to that spelling and kind, and not his. Any other word keeps the one that it's listed with. Which forms are of one kind, and that an entry hands its theme to its forms, is only tested.
- A theme is a favorite just when it's in two poems, of at least three. Periods begin at least four poems apart.
- The themes that he picks for a new line are only favorites and the present period's theme. He picks none from the last four periods, apart from the present one until it has six poems. For `/revise` he picks just the top favorite and each poem's own period's theme.
- Given some themes, he prefers another reading to the one with no theory only if it has more words on them. A name counts as such a word. That the page is made from this choice, with the themes that he picked, is only tested.
- The rows that he prepares for a new poem, or for `/read`, have that page's verse and tally. A change to the collection is announced only after the call that saves it has succeeded.

The proofs are about calls that return, so they don't show that every line gets a poem. They trust the code that reads a line and tells a command from a poem, measures the distance between keys, picks the reason for a discard, says which characters can be seen, and finds the reading with no theory. They cover a footnote's text before it's wrapped and printed, and the collection before it's written to its file.

**Checked on every call:** a reading follows his grammar, and a new edition has the same manuscripts as the last. In a file that's read, each page has to quote a line and be from an edition that's out, each poem's pages have to be in order and quote the same line, each edition after the first has to revise a poem, and the one that stood when the dictionary last changed has to be out. Its dictionary has to have at most 200 entries, each well formed, and no two for the same word and kind. A page's text and tally aren't checked again.

**Only tested**
- That every line gets a poem, and that the reading with no theory is the nearest, with ties going to the fewest words and then the most taught ones. It's compared with an exhaustive search on lines of up to 13 characters, and with a quicker model on drawn lines of up to 60 and fixed ones of up to 120. Both models use his keyboard, grammar and vocabulary, which have tests of their own.
- That an empty dictionary leaves his readings as they were, how the arguments of `/teach` and `/forget` are read, and what those commands and `/words` print.
- The printed footnotes: that a reader can see each character and rebuild the line from them, counts and all, and that they admit to just the changes that were made, in order.
- That a page from before he counted is printed as it was published.
- The verse's capitals, punctuation and footnote numbers, which word each footnote is for, the title, and the list of changes after `/revise`.
- Which themes a page has, where a period opens, that he does look for a theme or a name when he may, and that he owns up when a theory changes the words.
- That a line typed at a terminal reaches him whole, what the other editing keys do, and that no key is lost to Ctrl-Z, `kill -TSTP` or `kill -STOP` and then `fg`, even while he's thinking, whether or not the output is the screen. Also what a log gets, the margin under `tee`, and that the terminal is left as he found it. These were tried only on Linux.
- That you can end or suspend a session while he waits for another, and that he otherwise keeps your keys and answers them in turn.
- That what's printed is what he prepared, and saving and loading, through crashes, a failing disk, several sessions at once and a file from the first release.

An ordinary line takes about a hundredth of a second. A nap of 100,000 characters takes about 35 seconds and 250 MB, or a little over two minutes if the dictionary is full of 20-letter adjectives, which are the slowest to search.
