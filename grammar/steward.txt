# The steward's commentary. {who} is a passenger, or several for a tie, and {words} is a count
# such as "3 words". Every line has to be true of any race that it could be said of.

steward
  stop 1
    and they're off!
    the doors are shut, the flag is down, and away they go!
    they're away, and there are adjectives everywhere!
  stop 2
    into the back straight now, and the going is light to very light!
    over the halfway hurdle, and subordinate clauses are falling on all sides!
    on past Lost Property, and dignity has unseated its rider!
  stop 3
    round the final bend, and there is hardly an adverb left standing!
    three furlongs of vacuum to go, and the feelings are starting to show!
    into the home straight, and the crowd is off its feet!
  stop 4
    here they come, nothing on their backs but the truth!
    they're at the post, and the post is floating!
    it's the last stride, and there is nowhere left to hide!

  takes the lead
    it's {who}, {who} hitting the front with {words}!
    and now it's {who} up the inside, into the lead on {words}!
    a gap has opened for {who}, going clear with just {words}!
  keeps the lead
    still {who}, {who} from the front with {words}!
    no catching {who} yet, out in front on {words}!
    it's {who} making the running at {words}!
  share the lead
    nothing between {who}, neck and neck on {words}!
    {who} are locked together in front at {words}!
    you could throw a napkin over {who}, level on {words}!

  sheds the most
    look at {who}, {form}, {words} gone in one stride!
    {words} thrown off by {who}, {form}!
    a big move from {who}, {form} and {words} lighter!
  trails
    at the back it's {who}, still lugging {words} and the {mine}.
    {who} bringing up the rear with {words}, badly hampered by the {mine}.
    spare a thought for {who}, last of all under {words}.

  bet leads
    and your money is on {who}, so do try to breathe.
    your fancy, {who}, is right up there, and I never doubted it.
  bet gains
    your runner, {who}, is moving up, {place} now!
    and don't tear up that ticket, for it's {who} climbing to {place}!
  bet holds
    your runner, {who}, lies {place}, saving something for the finish.
    no change for your fancy, {who}, {place} and thinking it over.
  bet slips
    your runner, {who}, drops to {place}, I am sorry to say, and is still talking.
    oh dear, your fancy, {who}, has been boxed in by a conjunction and is back in {place}.

  wins
    it's {who}! {who}, first past the post with {words}, and it's {landing}!
    it goes to {who}, on {words}! who would have thought that it was {landing} all along?
    and the winner, with {words} and {landing}, is {who}!
  dead heat
    it's a photograph, and it's a dead heat! {who} share it on {words}!
    I cannot split them! {who} dead-heat with {words} apiece!
