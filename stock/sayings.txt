All you need is love
A friend in need
The need for speed
Love at first sight
Flower power
The best is yet to come
Dead or alive
Better off dead
The catcher in the rye
Beauty and the beast
Last but not least
East of Eden
Home sweet home
Girls just want to have fun
Here comes the sun
The one and only
Trust your instincts
In God we trust
Another one bites the dust
Make or break
Give and take
For goodness sake
The eye of the tiger
Reach for the sky
The apple of my eye
A work of art
Home is where the heart is
A change of heart
Back to the start
A rolling stone
Gone with the wind
Set in stone
Coast to coast
The host with the most
No pain, no gain
Singing in the rain
Better late than never
For better or worse
A matter of time
Worth the risk
All or nothing
Much ado about nothing
The eagle has landed
Paradise lost
The price is right
A roll of the dice
Go with the flow
The show must go on
Ready, steady, go
Live and let die
Curl up and die
Here today, gone tomorrow
A breath of fresh air
Love is in the air
Up in the air
Fair and square
Here, there and everywhere
Handle with care
Sheer delight
Sheer genius
Wish you were here
The girl next door
The main event
The main attraction
Remember the name
Beginner's luck
As luck would have it
The luck of the draw
Save the day
Fortune favors the brave
Brave new world
Made in the shade
A slip of the tongue
Get a grip
The root of all evil
Stand and deliver
Stand by me
The rush hour
All is well that ends well
The big easy
Think big
Believe it or not
Take it or leave it
Dressed to kill
Dress for success
Service with a smile
Go the extra mile
A fine line
True blue
Out of the blue
Too good to be true
A dream come true
I only have eyes for you
A room with a view
Where have you been
To be or not to be
Let it be
Mind over matter
Peace of mind
Great minds think alike
The sound of music
Safe and sound
Lost and found
Thanks a lot
Better safe than sorry
Express yourself
The trip of a lifetime
All work and no play
A labor of love
Up, up and away
The only way is up
Abandon ship
The key to success
The best things in life are free
You and me
A leap of faith
The dream team
There's no place like home
Rich and poor
Less is more
Under pressure
The end of the road
A friend indeed
Some like it hot
X marks the spot
Sleep tight
Still waters run deep
Over the moon
Once in a blue moon
Live and learn
A turn for the better
So long, farewell
Money for nothing
Time is money
Oh my God
An act of God
Heart and soul
Body and soul
The soul of discretion
A place in the sun
The right place at the right time
The real deal
Keep it real
Feel the love
The wheel of fortune
First class
Name that tune
Sooner or later
Without a doubt
Out and about
Seize the day
A twist of fate
Great expectations
Worth the wait
Born to be wild
The crack of dawn
From dusk till dawn
Keep calm and carry on
Flex your muscles
Through thick and thin
In it to win it
Where there's a will there's a way
The thrill of the chase
A fairy tale
A tale of two cities
Tell it like it is
By hook or by crook
The look of love
Long time no see
Wait and see
Pride and prejudice
A walk on the wild side
A ticket to ride
Hard of hearing
Come fly with me
Wish upon a star
Make it official
A match made in heaven
Rise and shine
Peer pressure
The boy next door
Boys will be boys
Anything goes
Heaven knows
Once upon a time
The time of your life
Time after time
A stitch in time
Room at the top
Boom and bust
Flesh and blood
Settle the score
Lazy days
Crazy in love
Don't worry, be happy
The master of disaster
Who's the boss
The age of innocence
All the world's a stage
Talk of the town
A walk in the park
So far, so good
Face to face
Amazing grace
Saving grace
Life's a beach
Read all about it
The calm before the storm
Spring is in the air
Game over
Birds of a feather
Under the weather
Happy together
Pillow talk
Blow the whistle
Law and order
Pause for thought
Cause and effect
A round of applause
Think positive
Practice makes perfect
A perfect storm
Far and away
A shot in the dark
On your mark
Too big to fail
The holy grail
The burden of proof
Raise the roof
Rough and ready
A diamond in the rough
Enough is enough
Bad to the bone
Home alone
Head over heels
A safe bet
Now or never
The here and now
Hope springs eternal
The path of least resistance
The stuff of legend
Just the ticket
Trick or treat
Easy street
Good golly
Use your noodle
A piece of the puzzle
Mission impossible
A beautiful day
A proud heritage
The great escape
The land of the free
Top of the world
Head in the clouds
A head for heights
The early bird
The last straw
The cutting edge
The light of my life
The spice of life
The best of both worlds
The tip of the iceberg
The still of the night
Every cloud has a silver lining
Actions speak louder than words
Look before you leap
Easy come, easy go
First come, first served
Come rain or shine
Don't stop me now
May the force be with you
Lord of the rings
The wizard of Oz
Back to the future
Saturday night fever
Stairway to heaven
The grapes of wrath
War and peace
Crime and punishment
The sun also rises
The old man and the sea
The call of the wild
Alice in Wonderland
Sherlock Holmes
Jack the lad
Robin Hood
Simply the best
Nothing but the truth
One for the road
Two of a kind
Third time lucky
On cloud nine
Against all odds
Above and beyond
Happily ever after
The rest is history
