the of to a and i in it is you that he was for on are as with be his they at we this have from or
had by no not but what all were when she there can an your which their said if do will each about
how up out them then so some her would me make like him into has my our us am two mr more see time
could go been who its now than first people one any new very just know only over also after use did
get well way because good these most day may down come made find long look many other where too here
should back much think before say must such take still own through even little man old work year
life never same last great those while right might off again under being both between why let does
got want give tell need feel yes thing things years days home world house hand part place men shall
upon without against another every around away always something nothing ever few once until since
next night love mother father woman children head eyes face room door water money name end put set
keep went came saw took told knew thought found left asked looked seemed felt gave going done seen
best better big small high young large early late soon often far yet quite rather almost enough
together perhaps please thank dear mrs miss sir yours today tomorrow morning evening week month hour
moment friend family wife husband baby boy girl brother sister son daughter school town city country
street car book word words letter story question answer fact matter kind side heart mind body food
bed table fire light help call try ask turn run move live believe bring hold write read hear play
pay meet stand lose sit speak stop start show leave open close walk wait send hope wish eat drink
sleep die kill buy sell sure true real whole full free happy sorry bad wrong hard easy poor rich
black white red green blue dark cold hot warm three four five six seven eight nine ten hundred
thousand second half less least several among during within above behind across along already
however really dog cat horse cow pig sheep goat duck hen fish bird mouse rat rabbit chicken egg milk
tea bread butter cheese cake pie soup jam meat beef ham bacon apple potato onion pudding custard
gravy dinner supper breakfast lunch kitchen garden church wedding funeral party dance kiss marry
married darling honey lover uncle aunt cousin granny grandmother grandfather king queen price prince
prices princess devil angel ghost heaven hell god soul blood death dead murder war army soldier
police prison doctor nurse hospital accident fever cough sneeze pain sick nose mouth ear ears teeth
tooth tongue hair neck arm arms leg legs foot feet toe toes knee knees elbow finger fingers thumb
belly bottom chest shoulder stomach beard mustache wig hat coat dress shirt skirt sock socks shoe
shoes boot boots pants pajamas slippers underwear bath soap towel toilet pillow bank blanket chair
sofa window wall floor roof ceiling cellar attic stairs sun moon star rain snow wind storm thunder
fog mud dirt dust smoke sea river lake pond hill mountain forest tree grass flower flowers rose farm
field barn cry laugh smile sing shout scream whisper weep snore yawn bite lick chew swallow smell
stink tickle scratch hug cuddle squeeze pinch punch kick slap wash cook bake boil fry burn drown
swim jump climb crawl hide steal cheat fight shoot bury haunt hate fear adore worship forgive forget
remember dream pray beg bark growl howl wobble wiggle waddle giggle grumble mumble stumble tumble
dribble nibble gobble juggle strangle smuggle snuggle explode escape elope faint flirt blush burp
belch hiccup sulk panic perish vanish angry hungry thirty thirsty tired sleepy lazy crazy silly
stupid ugly pretty lovely lonely beautiful handsome naked drunk fat thin bald hairy dirty filthy
smelly sticky greasy soggy damp wet dry sweet sour bitter rotten moldy nasty naughty wicked evil
horrible terrible awful dreadful miserable jealous nervous proud afraid ashamed strange funny mad
wild tiny huge enormous giant fluffy furry fuzzy lumpy plump slimy wobbly grumpy clumsy dizzy tipsy
frisky cuddly cheeky pregnant poisonous dangerous suspicious mysterious delicious ridiculous hideous
romantic passionate invisible immortal inflatable imaginary unconscious monkey donkey turkey goose
geese lamb kitten puppy pony bull bear lion tiger wolf fox frog toad snake worm spider bee wasp fly
flea moth ant beetle snail slug crab lobster shrimp oyster clam eel trout salmon herring haddock cod
sardine shark whale dolphin octopus squid walrus penguin parrot pigeon sparrow owl crow swan peacock
ostrich pelican flamingo vulture elephant camel giraffe gorilla baboon zebra hippo kangaroo
crocodile alligator tortoise turtle lizard badger beaver otter weasel ferret hamster hedgehog
squirrel skunk moose llama poodle spaniel terrier bulldog dragon monster witch wizard fairy goblin
vampire mermaid unicorn dinosaur pirate clown cowboy burglar bandit vicar bishop nun monk pope
duchess duke emperor butler maid plumber dentist butcher baker barber sailor undertaker acrobat
astronaut ballerina mistress sweetheart bride widow orphan infant nephew niece twins idiot fool
coward villain scoundrel rascal stranger enemy cabbage carrot turnip parsnip radish lettuce cucumber
tomato pumpkin spinach celery garlic mushroom beans peas sprouts broccoli cauliflower asparagus
rhubarb banana orange lemon lime cherry grape grapes peach pear plum prune melon coconut pineapple
strawberry raspberry gooseberry apricot raisin peanut walnut almond sausage mutton pork liver kidney
tripe meatball dumpling noodle macaroni spaghetti porridge pancake waffle muffin crumpet doughnut
cookie biscuit cracker pretzel pastry trifle jelly marmalade syrup treacle sugar salt pepper mustard
vinegar ketchup mayonnaise pickle chutney sandwich omelet casserole stew curry salad toast cream
chocolate candy toffee fudge lollipop marshmallow popcorn coffee cocoa lemonade beer wine gin rum
whiskey brandy sherry champagne cocktail cider lard margarine yogurt anchovy artichoke avocado
kettle teapot teacup saucer spoon fork knife plate bowl bottle bucket basket barrel broom mop sponge
ladder hammer shovel spade rope candle lamp clock mirror carpet curtain cushion cupboard wardrobe
draw drawer oven stove fridge sink drain sewer chimney bathtub hammock cradle coffin tomb grave
dungeon castle palace cottage tent igloo pyramid volcano swamp jungle desert island beach cave
puddle ditch hedge bush cactus orchard meadow manure compost haystack scarecrow tractor bicycle
tricycle wagon train boat canoe submarine rocket balloon parachute helicopter ambulance circus
carnival picnic parade opera ballet concert disco tango waltz polka piano violin trumpet tuba banjo
bagpipes accordion harmonica drum whistle bell cannon pistol sword dagger bomb dynamite poison
treasure diamond crown corset girdle bonnet apron mitten scarf stocking garter bikini tuxedo
nightgown petticoat bloomers suspenders handkerchief lipstick perfume shampoo toothbrush toothpaste
diaper bandage medicine ointment laxative aspirin rash wart pimple blister bunion dandruff measles
mumps plague indigestion constipation insomnia amnesia infection operation armpit nostril eyebrow
eyelash earlobe ankle navel tonsils skeleton skull brain corpse whiskers feathers tail horns hoof
paw claw tentacle romance affair divorce scandal honeymoon engagement passion desire temptation
seduction embrace caress confession apology secret mystery miracle nightmare disaster tragedy
catastrophe apocalypse explosion earthquake avalanche hurricane tornado invasion revolution mutiny
riot revenge ransom robbery arrest execution punishment curse spell magic nonsense rubbish garbage
gossip tantrum despair agony misery doom terror horror shame regret sorrow tears laughter applause
birthday christmas holiday vacation planet comet galaxy universe martian robot puppet teddy doll toy
marbles confetti tattoo statue fountain lullaby poem poetry sermon able act add age ago agree air
allow alone animal appear area arrive art attack aware ball bar base beat became become began begin
below beside beyond bill bit blow board born box break bright broke broken brought build building
built busy called calling calm camp cannot captain card care careful carry case catch caught cause
center certain certainly chance change charge cheap check child choice choose circle class clean
clear clever clothes cloud club coast college color comes coming common company complete control
cool copy corner cost count couple course court cover cross crowd cup cut danger date deal decide
deep degree describe desk different difficult direct discover distance double doubt dressed drive
drop duty earth east edge effect effort either else empty enjoy enter entire equal especially event
everybody everyone everything exactly example except exercise expect experience explain eye fail
fair fall false famous fast favor fell fellow figure fill final finally fine finish firm fit flat
follow following force foreign form forward fresh friends front fruit fun further future game gate
gather general gentle gentleman gift given glad glass gold gone government grand gray ground group
grow guard guess guest gun hall hands hang happen happened having health heard heat heavy held
herself himself history hit hole honest honor hotel hours human hurry hurt ice idea ill imagine
important impossible include indeed inside instead interest iron itself job join joke journey joy
judge kept key knock known lady land language later law lay lead learn led length lesson level lie
lift likely line lips list listen living local lock longer looking lord lost lot loud low luck
machine madam main major making manner mark market master maybe meal mean means meant measure member
memory mention message met middle mile million mine minute minutes mistake modern motion music
myself narrow nation natural nature near nearly necessary neighbor neither news nice nobody noise
none noon north note notice number object ocean offer office officer oil opinion ordinary outside
page paid paint pair paper parents park pass past path peace perfect period person pick picture
piece plain plan plant pleasant pleasure plenty pocket point post position possible pound power
practice prepare present president press private prize probably problem promise proper protect prove
public pull purpose push quick quickly quiet race radio raise ran reach ready reason receive record
refuse remain repeat reply report rest result return ride ring rise road rock roll rough round rule
rush sad safe sail sand sat save saying scene science search season seat seem sense sent serious
serve service settle shade shake shape share sharp ship shop short shut sight sign silence silver
simple simply single size skin sky slip slow slowly social soft sold somebody someone sometimes song
sort sound south space special speech speed spend spirit spoke sport spot spread spring square stage
state station stay step stick stone stood store straight strength strike strong student study
subject success sudden suddenly suffer suggest suit summer support suppose surprise system taken
taking talk tall taste teach teacher team tear telephone temper test thanks themselves therefore
thick third though throw ticket tie tight tonight top touch toward track trade travel treat trip
trouble truck trust truth trying twelve twenty twice type understand unless used useful usual
usually valley value various view village visit voice vote waiting wake walked wanted watch wave
weak wear weather weeks weight welcome west whatever wheel whether whom whose wide win wing winter
wire wise wonder wonderful wood wore worry worse worst worth written wrote yard yellow yesterday
yourself youth zero zoo monday tuesday wednesday thursday friday saturday sunday january february
march april june july august september october november december forty fifty sixty dozen dollars
cents abandon abroad absurd ache admire adopt adventure afternoon alarm alien alive amaze amuse
ancient annoy anxious appetite approach argue argument arrow artist asleep attempt audience autumn
awake awkward bachelor bag bang banquet bare battle beast beauty behave belong belt bend betray
blame bleed bless blind blonde blossom bone boring borrow bother bounce brave breath breathe breed
brick bridge brush bubble bullet bump bundle burst button cage capture carriage cattle celebrate
chain charm charming chase cheek cheer chin cigar cigarette coal collapse collar comb comedy comfort
command companion confess confuse conquer conspiracy contest convict costume cotton courage crack
crash creature creep crime criminal cruel crush cure curious curl cute damn dancing dawn deaf
deceive defeat delicate delight demon deny depressed deserve desperate destroy detective devour diet
dig disappear disease disguise disgust dish disturb dive drag drama drift drip drool dull dump eager
eagle eating electric elegant embarrass emotion engine envy eternal excite excuse exhausted explore
faith fancy fantasy fashion fate feast feed fence fierce flag flame flash flesh float flood flying
fold fond foolish forbid forever fortune freeze fright frighten frozen frown fur furious furniture
gallop gamble gang garage gas gaze glove glow glue goodbye gorgeous grab grace greedy grief grin
groan guilty guitar habit harm harvest headache heel hero hiding hollow holy hook hop hopeless hunt
ignore illegal illness inch infest inherit injure ink innocent insane insect insult invade invent
invite itch jacket jail jar jaw jazz jewel juice jury kissing kneel knit knot lap laundry lawn
lawyer leaf leak leap leather legend liar library limp liquid liquor loaf loose loving lucky lump
lust luggage madness magazine marriage mask massage mate melt menace mercy merry mess midnight
mischief moan moist mood moonlight movie muscle museum nail nap napkin needle nest nightly noble nod
novel nude nuisance nut obey odd odor offend organ outrage oxygen pale pan pardon pat patient pause
pearl peasant peculiar peep pen pencil pet phantom pile pill pin pink pipe pity plot poet poke
polish polite pool pot pour powder prayer preach precious pretend priest prisoner prophet propose
puff pump punish purple purse puzzle quack quarrel queue quilt quit rage ragged raid rare rattle raw
razor rebel recipe relax religion reptile rescue resign revolting ribbon rice riddle ripe roar roast
rob royal rub rubber rude ruin rumor rust sack sacred sacrifice saddle saint sauce scare scold screw
seaweed seduce selfish servant sew shadow shallow shave shed shell shine shiver shock shower shriek
shrink shy sigh silk sin singing skate ski sleeping sleeve slice slide slippery smash smother snack
sneak sniff soak sob sober sore spark spill spin spit splash splendid spoil spy squash squeak stab
stain stare starve steam stiff sting stolen stool straw stripe stroke struggle stuff stuffed
surrender swear sweat sweater sweep swell swing tame tap tease tender theater thief thigh threat
thrill throat throne tin tongs torch tower trap tremble trick tropical trunk tub tune tunnel twist
unhappy unpleasant undress upset upstairs useless vain vase veal vegetable veil velvet victim
violent vomit voyage vulgar wade waist waiter wallet wander warn wax weapon weed weird whip wink
wipe wool wound wrap wreck wrestle wretched wrinkle xylophone yacht yak yell yodel yolk zeal zipper
zombie business order orders account accounts accept according address advance advantage advertise
advice advise affairs agency agenda agent agreement amount annual apply application appointment
appreciate approval approve arrange arrangement assets assist assistance assistant assure attach
attend attention audit authority available average balance bargain behalf benefit bonus branch
budget campaign cancel capital cash catalog chairman circumstances claim clerk client colleague
collect commerce commission committee communicate compare compensation compete competition
competitor complain complaint concern condition conference confidence confident confirm
congratulations consider consideration consult contact continue contract convenience convenient
cooperation corporation correct correspondence council credit current custom customer customers
damage deadline debt decision decline delay deliver delivery demand department depot deposit design
detail details develop development difficulty director discount discuss discussion dispatch
distribution dividend division document due earliest economy efficient employ employee enclose
enclosed engineer ensure envelope equipment error establish estimate excellent exchange executive
expand expense expensive export express extend factory faithfully fee file finance financial
forecast foreman freight fund funds generous goods grateful guarantee headquarters immediate
immediately import improve income inconvenience increase industry inform information inquiry insist
inspect inspection inspector install instructions insurance international interview introduce
inventory invest investment invoice issue item labor legal lies license limited loan loss loyal mail
maintain manage management manager manufacture material meeting memo merchandise merger method
negotiate obtain obliged occasion official operate opportunity option organization original
outstanding overdue owe owner package parcel particular partner partnership patience payment penalty
pension percent performance permanent permission personal personnel policy postpone prefer premises
previous principal priority procedure proceed process produce product production products profession
professional profit profits program progress project promotion prompt promptly property proposal
prospect provide purchase quality quantity quarter quarterly quotation range rate receipt recent
recently recommend reduce refer reference refund regard regarding regards region regular regulation
reliable remind reminder remove repair replace replacement representative reputation request require
requirement research reserve resolve respect respectfully respond response responsible retail retire
revenue review salary sale sales salesman sample satisfaction satisfactory satisfy schedule
secretary security senior settlement shareholders shipment signature sincere sincerely situation
solution staff standard statement stock strategy submit substantial successful sufficient suitable
sum summary superior supervisor supplier supply surplus tax temporary terms total transaction
transfer transport treasurer truly unable unfortunately union urgent valuable valued volume wages
warehouse wholesale workers accountant acknowledge admired apologies appropriate approved arrived
astonished babcock basement blames brochure bulk butterworth calendar cancellation capacity
carpenter carpets carton cartons celebrating chandler chandeliers charitable clearly climate closed
colonel concerning conduct confusion considers continent cordial corporations coupon delayed
delighted directors discussed dispatched disregard distressed dominate doorknobs dunlop entirely
examined exceeded failing families fault finest firmly forgotten gesture goldsmith goodwill harbor
harpoons harrington honored hopkins humble inspected institution issued judgment kindly latest
lawyers leadership leaving luncheon match matters mattresses mislaid misunderstanding modest normal
obedient observed occasions outdoor packaging partridge passed perfectly periscopes photograph
pickering plus polished postage printed privilege proceedings professor promising proprietor
prospects purchased radiators railway rattling receives records recovery references remains remarks
remit requires residence restraint returned returning satisfied searching slight stands staplers
supplied suspended telephoned trombones trousers trusted umbrellas voucher wheelbarrows
