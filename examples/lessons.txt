# A sample phonics course. Copy it, and change it to match the one that your readers follow.

lesson: First sounds
  patterns: s a t p +s
  sight: a the I
  words: at sat pat tap sap taps pats
lesson: Short i
  patterns: i n m d
  sight: to
  words: it is in an am and sit pin pit tip sip nap pan man mat map dad sad mad did dip Sam Tim
  words: ant sand spin snap stamp damp mist
lesson: Short o
  patterns: g o c k
  sight: no go so
  words: on not got dog cat cot can cap kid kit pig dig top pot mop gap stop spot pond skip
lesson: Short e and u
  patterns: e u r ck
  sight: he we me be she
  words: up us get pet ten net pen men sun mud cup run rug rat duck sock kick pick neck rock
  words: nest tent drum truck stick
lesson: More consonants
  patterns: h b f l
  sight: of was
  words: if had has his him hat hot hen hop hug big bag bat bug but bus fan fun fit leg let lip log
  words: back luck frog flag hand help fast left lost
lesson: Doubled endings
  patterns: ff ll ss
  sight: you
  words: off huff puff bell fell tell hill fill doll hiss kiss mess miss dress still
lesson: j, v, w and x
  patterns: j v w x
  sight: said
  words: jam jet job jump just van vet wet web win will well went wind swim box fox six mix next
lesson: The last letters
  patterns: y z zz qu
  sight: my by
  words: yes yet yum yak yell zip zap buzz fizz quit quiz quick quack
lesson: Apostrophes
  patterns: ' +'s
  sight: they are
  words: it's let's can't isn't didn't Sam's
lesson: Digraph sh
  patterns: sh
  words: ship shop shut shell shock fish dish wish cash dash rush hush fresh brush splash shrimp
lesson: Digraph ch
  patterns: ch tch +es
  sight: do all
  words: chip chin chop chat chick chest much such rich lunch bench catch fetch match hutch
lesson: Digraph th
  patterns: th
  sight: there were
  words: this that then them with thin thick thud moth bath path cloth
lesson: ng and nk
  patterns: ng nk +ing
  sight: come some
  words: king ring sing song long bang wing thing swing pink sink bank think thank drink trunk
lesson: wh and ph
  patterns: wh ph
  sight: what who where
  words: when which whip whisk whiff graph dolphin
lesson: Doubled middles
  patterns: bb dd gg mm nn pp rr tt
  sight: one two
  words: egg add odd rabbit kitten puppet sudden carrot hopping running
lesson: Split a-e
  patterns: a-e
  sight: have
  words: cake make take lake bake came game name gate late made cave wave snake plane shake whale
lesson: Split i-e
  patterns: i-e
  words: bike like kite bite time line nine five ride hide side smile slide white shine
lesson: Split o-e
  patterns: o-e
  sight: your
  words: home hope rope nose rose bone hole mole note woke stone smoke those
lesson: Split u-e and e-e
  patterns: u-e e-e
  words: cube tube cute mule tune June rule flute these Pete theme
lesson: Long a
  patterns: ai ay
  words: rain tail wait sail mail train snail paint day say way play stay
lesson: Long e
  patterns: ee ea
  sight: could would should
  words: see bee tree feet keep week green sheep sleep sea tea eat leaf team beach dream
lesson: Long i
  patterns: igh ie
  words: high night light right might bright pie tie lie
lesson: Long o
  patterns: oa ow oe
  words: boat coat goat road soap toad toast low row snow grow show slow toe
lesson: Two sounds of oo
  patterns: oo
  words: moon soon food pool room zoo spoon book look took good foot wood
lesson: ar and or
  patterns: ar or
  words: car far jar farm park dark star shark for fork corn horn short storm
lesson: er, ir and ur
  patterns: er ir ur
  words: her fern under never river sister bird girl first shirt fur turn hurt
lesson: Gliding vowels
  patterns: oi oy ou
  words: oil coin join boy toy joy out loud shout round found cloud
lesson: More vowel teams
  patterns: aw au ew ue
  words: saw paw draw yawn haul new flew grew blue glue true
lesson: Vowels at the end
  patterns: -y -e -o
  words: fly sky try why happy funny puppy sunny hello
lesson: Endings
  patterns: -le +ed -ve -se
  words: little apple bubble puddle jumped landed helped house mouse cheese
lesson: Silent letters
  patterns: kn wr -mb
  words: knee knock knit know wrap write wrist lamb thumb
lesson: Soft c and g
  patterns: ce ci ge dge
  words: dance fence city pencil gem large badge bridge

# These don't sound as they're spelled, so they're marked unless they've been learned by sight.
exceptions: a the I to do of was you your said they are were there where what who one two all
exceptions: come some done gone none love put push pull full want wash ball call fall tall small wall
exceptions: could would should any many does again friend old cold told find kind mind child wild
exceptions: most both walk talk water mother father brother other school people once eye don't won't

# The usual rule would divide these wrongly.
divide: have = h a -ve
divide: give = g i -ve
divide: get = g e t

# The usual rule divides these four in the same way, since the course lists +ed and not -ed.
# Their lines let them be suggested, and their reasons say that the lesson file divides them.
divide: bed = b e d
divide: red = r e d
divide: fed = f e d
divide: shed = sh e d

# The usual rule would divide these wrongly too.
divide: seven = s e v e n
divide: planet = p l a n e t
divide: mishap = m i s h a p
divide: carrot = c a rr o t
