{"edition":1,"works":[{"printings":[{"edition":1,"page":{"title":"In Praise of Milk","verse":["Milk.¹"],"footnotes":[{"word":"milk","source":"mi​lk\t","defense":"I reject ‹​›, which the poet would surely have cut in proof. I reject ‹⟨U+0009⟩›, an interpolation by a later paw."}],"tally":{"kept":4,"corrected":0,"discarded":2,"cost":16},"motifs":[{"word":"milk","theme":"hunger"}],"manner":"experimental"}}]}]}