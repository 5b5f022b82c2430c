# Notes

## Rules that must always hold
1. Within one conversation, the same pattern always gets the same reply.
2. Our answer is judged by its squares alone. It wins if they're exactly right, and only then. Only a win begins a harder conversation.
3. The visitors never ask a question whose answer is already in the album, on day 30 too.
4. Before day 30, the album settles each question when it's asked: every theory that fits gives the winning answer. So the answer that `try` draws to a settled question wins, and so does an accepted `answer`, unless someone changes the field or puts the question off before night.
5. An experiment never takes more crop than the village has, however many of us mow at once. But a shortage of crop never stops us from answering a question, or from making another experiment.
6. A conversation ends only on a win or on its thirtieth night, and the rule that we're then told is the one that was used. The next conversation has a different one.
7. Until then, nothing that we're sent, the board included, shows more of the rule or of a question's answer than the album and the visitors' questions do.
8. Every new rule at level 3 or 5 uses an operation that its level added.
9. A route, `answer`, pin, unpin, `later` or night that we've been told of survives a crash. A night stays in the album until its conversation ends.
10. Changes (routes, `answer`s, `later`s, pins and unpins) take effect one at a time, in the order that they arrived, and everyone hears of them in that order. Each counts wholly for one day: the night waits for those that arrived before it fell, and the rest wait for dawn. So the visitors see the field just as we left it.
11. No `sleep` that arrived before a question's dawn helps to end that day, even after a `later`.
12. The board says that a theory fits exactly when it gives the visitors' reply on every page of this conversation's album, including those of missed questions.
13. What's pinned never changes what the visitors do, and a theory's number is never reused in its conversation.
14. Putting a question off is never a miss. It adds no page, and leaves the rule, the album and the board as they were. Another `later` is refused until the visitors have judged an answer or the conversation has ended, even after a restart or for a different question.

## Other rules that a player would notice

### Conversations
- Each conversation has its own album. An answer is "already in the album" if it's any picture on any of its pages.
- Each win at level 7 begins another conversation at level 7. The history keeps the last 20 conversations.
- A rule is passed over if a shorter one gives the same replies to 24 sample patterns.
- The dawn that begins a conversation at level 3 or 5 says that its rule has a new operation. The greeting doesn't.
- An older save keeps its rule, its album, its field and any open question, and one from before the board gets an empty board. So its rule may have no new operation, its question may not be settled, and if it's already on day 30 it may have no question.

### Questions
- The first question is due after two more experiments than the rule has steps, and the next is due two experiments after a miss. The screen's count allows for the one that's always due on day 30.
- A question's answer has 1 to 30 squares, isn't the question itself, and changes if any step of the rule is left out.
- When a question is due, the visitors look among 200 for a settled one. If they find none, the day is an ordinary one, the screen says that they have no fair question yet (on day 29 too), and they try again after the next experiment.
- For day 30, if none of the 200 is settled, they ask one that meets the other rules. If none does, the screen says that there's no time for another question.
- An empty field is a wrong answer. The visitors don't reply to a wrong answer as if it were an experiment, and nothing grows back that night.

### Putting a question off
- A question that was put off is looked at before the 200, and has to meet the same rules. So an older save's is passed over while it isn't settled, unless it's day 30 and no other is.
- It stays the first choice until a question is asked. Each dawn that passes it over has the same two lines, whether its answer is in the album or it isn't settled. Telling those apart would break rule 7.
- The player who types `later` gets the same news as everyone else, and no picture. If it's refused for several reasons, it gives the first of these: no question, day 30, twice running, too much mown.

### Theories
- A theory may repeat a step, and needn't have an operation that its level added.
- While the album is empty, `try` says that there's nothing to test against, whatever the steps.
- Steps that are already pinned are refused even if that theory is ruled out and would make way. A theory that doesn't fit can still take the place of another that doesn't.
- A theory keeps the name that it was pinned under, after its player leaves. It's written on one line, as "mirror, then grow (ann)", even if that passes 80 columns.
- If no pinned theory is still standing when a conversation ends, dawn says nothing of the board.

### Mowing
- Anyone may rake up anyone's mowing, and mowers don't block each other. Two other players' mowers side by side share a bar, as in `(.|.)`.
- A mower that steers to a square goes diagonally first, and then straight.

### Nightfall
- There's a warning when a fifth of an ordinary day is left, on a question's day too. The clock stands still while nobody is connected. The full time that the next player gets, after a restart too, is an ordinary day's if the question has been put off.
- If nothing is mown and there's no question, nobody comes, nothing grows back and the night isn't counted.
- A `sleep` is refused for the first of these that applies: the server is stopping, the field is empty, or it arrived before a question's dawn. That dawn counts as showing the question to those who join later too.
- A route, an `answer` or a `later` wakes its player alone, so a sleeper's that arrives before the last `sleep` keeps the day going. A pin or an unpin wakes nobody, and a change that's refused does nothing at all.
- A player's leaving never ends the day, even if all the others are asleep.
- At night, joining and looking at the game wait for dawn, as changes do. That includes `board` and `trace`. A theory's number then means the theory that has it when the command is carried out, even if a new conversation has begun.
- A `sleep` that arrives at night is forgotten at dawn, unless it's behind a line of its player's that waits for dawn.

### Connections
- A line other than a route, an `answer`, a `later`, a pin or an unpin doesn't wait for other players' lines.
- Lines that have arrived are carried out even if their connection then ends. Nothing after `quit` is read.
- A name is unique whatever its case, and is taken from when it's typed, even at night, until its player leaves. A bad or taken name closes the connection.
- The server takes 200 connections. It closes one that sends a line of over 1,024 bytes, is silent for an hour or falls 256 KB behind with the news. There's no limit on the lines from an address.
