# The editor's vocabulary. A heading in brackets gives the theme of the words below it.
# Regular plurals and verbs in -s are added for you. Write an irregular one after a slash.
# lexicon.stet says what each kind of line means.

[none]
the: the my your his her our its their no thy
a: a
an: an
each: each this that one every
these: these those two six ten few many all both
i: i
she: he she it nobody
they: we you they
object: me us him her it you them thee
am: am
is: is seems grows
are: are were
was: was
be: be
modal: may can will shall must might could would cannot
did: did
preposition: in on of at by to for with near under over upon like from into amid behind beside past
conjunction: and but or yet so as if while till when lest
cry: o oh ah lo alas hark yes hush hmm pooh ugh
adverb: now here there too again away still often well ever once soon alone today anew aloud
adverb: softly slowly idly oddly coolly wildly far less more first last afar
noun: cat kitten paw tail fur ear eye lip jaw leg toe nose hip limb chin knee whisker poet poem ode
noun: lad lass dad mum kid man/men king queen fool duke nun judge sage elf/elves god soul self/selves
noun: tree hill field fern reed weed seed leaf/leaves rose lily poppy tulip log hedge road yard farm
noun: day year week word deed fact idea joke task fad edge end loop hoop pile link hymn van cab job
noun: ox/oxen elk deer/deer hog pig cow hen lamb cub yak pony polka jig opera verse query quip art law
mass: time life fate truth youth luck work folk junk jazz grass gold ink oil wax air clay pomp
mass: poetry power virtue wit fun
adjective: old new big small wee red grey pink blue green odd good bad vast high low long tall
adjective: thin wide true pure wise free fair fine bold calm mild dull deaf daft droll jolly silly
adjective: rare sheer great proud plump young noble civil vivid glad idle aloof eager early
adjective: wry prim trim proper pretty little royal loud limp numb minor vague safe fast
attributive: mere
intransitive: go sit ask look walk talk sing hum nod wait stay exist endure err dare mew meow yowl
intransitive: hop jog skip grin blink think begin come pass fail agree differ loll bob
transitive: see ask know need keep hold have/has find get use own join defy deny like add sew tug
transitive: regard await write quote judge avoid obey ignore fill pull
intransitive-past: sat went came sang stood rose
transitive-past: saw had held knew kept got wrote found

[hunger]
noun: dish bowl egg tin bun pie jug cup fork spoon crumb salad feast meal supper dinner kipper
noun: prawn flask fridge pot plum fig nut sardine dessert treat wafer yolk
mass: milk fish cream ham jam cod tuna food meat beef pork lard butter cheese gravy stew tea
mass: hunger greed kibble mince soup salt
adjective: hungry fat full raw sweet sour fresh unfed empty oily juicy stale ripe greedy
intransitive: dine feed starve beg sup drool feast fast munch
transitive: eat lick lap sip gulp chew gnaw crave taste devour pour nibble
intransitive-past: dined
transitive-past: ate fed

[sleep]
noun: nap bed dream pillow quilt blanket basket cot yawn lull sunbeam cushion nook
mass: sleep rest ease peace sloth warmth slumber silk wool fluff repose
adjective: lazy sleepy drowsy weary tired soft warm snug cosy quiet slow dazed
intransitive: sleep nap doze rest dream yawn snore lie droop flop sag curl laze drowse
transitive: lull knead soothe
intransitive-past: slept dozed lay dreamt

[hunt]
noun: mouse/mice rat bird moth bug fly vole mole wren lark gull dog fox claw fang foe trap dot
noun: feather spider wasp gnat bee jay hawk finch robin skull hunter war raid string
mass: prey blood stealth skill vermin
adjective: sly wild quick swift keen fierce feral sharp deft dead brave
intransitive: lurk prowl pounce leap jump dash dart flee skulk creep run hiss growl buzz
transitive: hunt kill chase catch bite grab nab nip stalk seize swat dodge slay jab
intransitive-past: fled ran hid
transitive-past: bit slew caught

[night]
noun: moon star owl bat ghost shadow sky lamp comet void omen orb candle abyss ghoul planet
mass: night dusk dawn gloom murk midnight silence magic shade
adjective: dark dim pale eerie black lunar starry late weird inky holy
intransitive: glow gleam loom wane howl hoot wake roam shine
transitive: haunt watch
intransitive-past: woke shone

[water]
noun: sea pool pond lake river bath tub tap sink wave tide drop puddle storm cloud flood gulf
noun: fjord isle reef eel frog duck ship pier sewer loch/lochs
mass: water rain fog mist dew snow hail sleet ice mud foam soap kelp
adjective: wet damp dry cold cool icy deep soggy foggy
intransitive: drip swim sink wade drift sail plop splash flow
transitive: wash soak dip dunk
intransitive-past: swam sank

[love]
noun: kiss hug heart hand friend lap gift pal mother darling lover dove pet vow chum
mass: love joy bliss hope trust glee desire
adjective: dear kind fond gentle tender happy loyal coy shy
intransitive: purr coo swoon yearn nuzzle blush
transitive: love adore kiss hug woo rub groom nudge forgive prefer
transitive-past: loved wed met

[sorrow]
noun: tear sigh sob grave dirge vet pill loss flea wound regret urn flaw
mass: woe grief dread fear pain pity sorrow doom ash despair guilt ennui
adjective: sad lost lone glum grim sore poor bleak drab frail sulky forlorn weak tragic
intransitive: weep sigh sob cry wail sulk mope pout pine ache fade die ail fret grieve suffer
transitive: miss mourn rue fear dread pity lose regret
intransitive-past: wept died faded
transitive-past: lost left

[ruin]
noun: vase mess crime ruin wreck riot plot sin shard hole rag imp gash villain
mass: chaos havoc glass dust rage fury debris mischief yarn
adjective: mad torn broken evil vile rude guilty wicked smug frayed vexed
intransitive: fall crash slip skid topple rebel romp
transitive: break rip tear shred spill smash push kick drag vex spoil destroy flick pop tip
intransitive-past: fell
transitive-past: broke tore stole

[home]
noun: box door sofa rug mat desk hall wall floor shelf/shelves chair stair roof room house window
noun: bag sock shoe lid key bin mop comb drawer dress vest attic kitchen curtain flap knob loft shed
mass: linen laundry paper lint
adjective: tidy neat shut open tame
attributive: indoor
intransitive: dwell knock reside
transitive: guard enter climb occupy rule
adverb: indoors upstairs home
