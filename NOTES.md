# Notes

## Open questions about the spec
- **How far back does the album go?** We start a new album with each conversation, since the old pages say nothing about the new rule. An answer counts as "already in the album" if it's any picture on any of its pages.
- **Can conversations get harder forever?** A rule has to stay short, so there's a top level, and each win there begins another conversation at that level.
- **What follows a wrong answer?** The visitors draw the right one, and the same conversation goes on. They don't reply to the wrong answer as if it were an experiment.
- **May a question hint at the rule?** We let it. The visitors only ask what needs every step of their rule and has a new answer, so a careful player can rule out some theories from the question alone.
- **Must the album settle the answer?** It needn't. Two rules may fit every page and give different answers, and then the village has to guess. The visitors could instead wait for more experiments.
- **Must a harder rule use the new operations?** It needn't. Levels 3 and 5 add operations and no steps, so their rule may be one that the level below could have had, though never the one just revealed.
- **Should the last day always bring a question?** It doesn't. After a miss on night 28 or 29, the days that are left can't be won. The visitors could instead ask early.
- **Are all the players trusted?** We assume so. The limit on lines is for each connection, so someone who reconnects, or opens many, can flood the others until they fall too far behind. A limit for each address would also slow friends who share one.

## Rules that must always hold
1. Within one conversation, the same pattern always gets the same reply.
2. Our answer is judged by its squares alone. It wins if they're exactly right, and only then.
3. The visitors never ask a question whose answer is already in the album.
4. An experiment never takes more crop than the village has, however many of us mow at once.
5. A shortage of crop never stops us from answering a question, or from making another experiment.
6. Only a right answer begins a harder conversation.
7. A night that we've been shown stays in the album until its conversation ends, even if the server crashes.
8. A conversation ends only on a win or on its thirtieth night, and the rule that we're then told is the one that was used. The next conversation has a different one.
9. Until then, nothing that we're sent shows more of the rule, or of a question's answer, than the album and the visitors' questions do.
10. Each route counts wholly for one day, and the visitors see the field just as we left it.

## Other rules that a player would notice
- The first question comes after two more experiments than the rule has steps. After a miss, the next comes after two experiments, unless the conversation ends first, and then the screen says so.
- A question's answer has 1 to 30 squares, isn't the question itself, and changes if any step of the rule is left out. If the visitors can't find such a question, they try again after the next experiment.
- A rule is passed over if a shorter one gives the same replies to 24 sample patterns.
- After 30 nights without a win, the visitors reveal their rule and begin another at the same level. The history keeps the last 20 conversations.
- If nothing is mown and there's no question, nobody comes, nothing grows back and the night isn't counted. An empty field is a wrong answer to a question.
- Nothing grows back on the night of a wrong answer.
- Anyone may rake up anyone's mowing, and mowers don't block each other. Two other players' mowers side by side share a bar, as in `(.|.)`. A route that's refused does nothing at all.
- A mower that steers to a square goes diagonally first, and then straight.
- Nobody can go to bed while the field is empty. Driving wakes that player alone. A player's leaving never ends the day, even if all the others are asleep. Nobody can go to bed while the server is stopping.
- Routes are saved one at a time, in the order that they arrive, and everyone hears of them in that order.
- The night waits for routes that have arrived, and one that arrives at night is driven after dawn. Joining and looking at the game wait for dawn too. A sleeper's route that arrives before the last `sleep` keeps the day going, unless it's refused.
- There's a warning when a fifth of an ordinary day is left. The clock stands still while nobody is connected, and a restart keeps the field but gives the day its full time again.
- A name is 1 to 16 letters or digits, is unique whatever its case, and is free again once its player leaves. A bad or taken name closes the connection.
- The server takes 200 connections. It closes one that sends a line of over 1,024 bytes, is silent for an hour or falls 256 KB behind. After a burst of 100 lines, it reads ten a second from that connection.
