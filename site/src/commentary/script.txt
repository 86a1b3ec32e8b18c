# welcome
Efua: Good evening, and akwaaba to the final. The mound is warm and the crowd is hungry.
Kojo: One hand, one pestle, and Yaw on the pounding. Whenever you're ready.

# first_thump
Efua: Hand out, pestle in, and the final is under way!
Kojo*: He waited until the hand was clear. First thump, and I've gone already.

Kojo: And there's the opening thump. Lovely weight on it.
Efua*: All that dough to choose from, and he picks the place the hand had been.

# ring
Efua: A dab, a thump, a ring. They teach that at the academy.
Kojo: They teach it at my grandmother's. Much stricter.

Kojo: Right on the spot. How does he always know?
Efua*: He pays attention, Kojo. That's all it has ever been.

Efua: Look at the neighbours shuffling out to make room.
Kojo: Like a trotro at five o'clock. There's always space for one more.

Kojo: Round as a full moon over Kumasi.
Efua: And the scores stay level. I'm beginning to think they like it that way.

Efua: Nothing showy. I go, you go.
Kojo*: My parents did sixty years on that one tactic.

# petal
Kojo: Quick tuck! In and out like a plantain thief!
Efua: And Yaw puts the eye in the petal. That's an assist.

Efua: Oh, the wrist on that.
Kojo*: Didn't even look up. Didn't need to. That's trust, Efua.

Kojo: Another petal. Five or six of those in a circle and we have a flower.
Efua*: Nobody has ever pounded me a flower.

Efua: Short, tidy, and left just where a partner would want it.
Kojo: You can't coach generosity.

Kojo: I'm hearing that petal has been checked, and it is onside.
Efua: It's more than onside. It's adorable.

# feather
Efua: Going long, still going, all the way across. It's a feather!
Kojo: There's a guinea fowl in row F who can't watch.

Kojo: Look at the marbling on that. Every stripe still sharp.
Efua*: And he held that pestle up the whole way, just to see how it ended.

Efua: The long turn, from deep inside their own half!
Kojo: I tried that in the '94 semi-final. We had rice that night.

Kojo: Everything it passed has come along for the ride.
Efua*: Nobody left behind. Oh, that's set me off.

# swirl
Efua: Just water on the hand now. Working with what's there.
Kojo: The mark of a cook at the end of the month.

Kojo: No new colour, and yet everything has changed.
Efua*: Kojo, you can't just say things like that.

Efua: Straight through the middle, combing it all out.
Kojo: Gentler than my mother ever was with a comb.

# edge
Kojo: Right out by the wood! He'll never reach that!
Efua*: He reached it. He would follow that hand anywhere.

Efua: Using the full width of the mortar here.
Kojo: Cassava dust! It was on the line!

# rose
Efua: Listen. Tuck, thump, tuck, thump. They've found the rhythm!
Kojo*: It's a rose, Efua. They're growing a rose in the dinner.

Kojo: There's the beat again, and the drummers have picked it up.
Efua: Stay on that spot, my dears, and watch it open.

Efua: You could set a clock by these two.
Kojo*: I can't tell who's leading. I don't think anyone is.

# growing
Kojo: Petal on petal on petal.
Efua: Don't breathe, Kojo. You'll put them off.

Efua: Steady as a heartbeat.
Kojo*: Two heartbeats, Efua.

# full_bloom
Kojo: FULL BLOOM! Ei! Stop the soup! Somebody call my mother!
Efua*: Thirty years in this booth, and I was never ready for that.

Efua: It's wide open, and the whole ground is on its feet!
Kojo*: Neither of them could have made it alone. Excuse me a moment.

# one_more
Efua: The call goes up for one more, and down he comes on the very same spot!
Kojo*: He never even asked what it was for, Efua.

Kojo: That's a thump with no turn. Is he allowed to pull ahead like that?
Efua*: He isn't counting, Kojo. He was asked nicely.

Efua: A little wider, please, says the hand. And a little wider it is.
Kojo: Twenty years I've been asking my tailor for that.

# linger
Efua: The hand is taking its time, and the pestle stays up.
Kojo*: That's solid hardwood he's holding. Not one word of complaint.

Kojo: Still in the bowl. Is there a rule about this?
Efua: There's only the one rule, and he's keeping it.

Efua: A little think, here. Yaw is in no hurry.
Kojo*: To be waited for, Efua. Just to be waited for.

# long_linger
Kojo: His arms must be burning. And look at him. He's smiling.
Efua*: He'd hold it until Sunday. I know he would.

Efua: The soup has asked for an update.
Kojo: The soup can learn something from Yaw.

# vigil
Efua: For those just joining us, nobody has been thumped, and it's wonderful.
Kojo*: I'm going to phone my brother. We haven't spoken since Easter.

# close_call
Kojo: The hand's gone back in, and HE PULLS OUT OF THE SWING!
Efua*: Gave up his own turn for those fingers. Save of the season.

Efua: Ooh, that was early! And up goes the pestle.
Kojo*: Five fingers in, five fingers out. The only statistic that matters.

Kojo: What reflexes! He was halfway down!
Efua: He never watches the dough, you know. Only the hand.

# two_hands
Efua: There's a second hand on the pitch!
Kojo*: And he waits for that one too. He's never even met it.

# long_rally
Kojo: That's ten more without a break! Ayekoo!
Efua*: And each of them keeps trying to let the other one win.

Efua: This rally goes on and on. The neighbours have come out with bowls.
Kojo*: It's the pepper, Efua. It's only the pepper in my eyes.

Kojo: I've run out of fingers to count on.
Efua: They haven't. That's the beauty of it.

# rally_over
Efua: And they take a breather. What a passage of play.
Kojo*: He's asking if the wrist is all right. Oh, come on.

Kojo: A pause, to stand back and look at it together.
Efua: Take as long as you like. Fufu keeps.

# replay
Efua: Let's see that again, backward. Watch the circled area.
Kojo: And it never happened. Every speck back where it was.

Kojo: We're going upstairs for a review, and that fold is coming off.
Efua*: Not a word of blame from the pestle. Not so much as a look.

Efua: In slow motion you can really see the change of heart.
Kojo*: Even backward, they take turns.

# redo
Kojo: Wait, wait. The referee has had another look. It stands!
Efua: I always liked that one.

# fresh_mound
Efua: A fresh mound comes on, to warm applause.
Kojo: If nobody wants the old one, I did bring soup.

Kojo: Clean dough, same two players.
Efua*: They could have picked anyone, and they picked each other again.

# substitution
Efua: Word from the other ground. There's a newer mound, and it's coming on.
Kojo*: Yaw carried it all the way here, and never spilled a speck.

# trophy_in
Efua: Into the cabinet it goes, and the glass is closed very gently.
Kojo*: They carried it up together. One handle each.

Kojo: More silverware! Somebody will have to dust all that.
Efua*: Yaw has already gone for the cloth.

Efua: That one is for the grandchildren to look at.
Kojo: Mine would have eaten it by now.

# trophy_on
Kojo: Look who's warming up! Out of the cabinet, and back on the pitch!
Efua*: And Yaw knows it at once. He remembers every fold.

Efua: A substitution, and it's an old favourite.
Kojo: All that time on a shelf, and still soft. I should be so lucky.

Kojo: They said it had retired. Nobody told the fufu.
Efua*: You can always come home, Kojo. That's all this is.
