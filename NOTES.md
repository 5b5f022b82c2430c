# Notes

## Open questions about the spec
- What should dawn say when an older save's question is passed over only because it isn't settled? For now it has the same two lines as for a spoiled one, though the answer may not be in the album and the question may yet come back. Telling the two apart would show whether the answer is there, against rule 9.
- Should a `sleep` that arrived before a question's dawn count once a `later` has made that day an experiment day? For now it's refused, since rule 21 is read as covering the whole day.

## Rules that must always hold
1. Within one conversation, the same pattern always gets the same reply.
2. Our answer is judged by its squares alone. It wins if they're exactly right, and only then.
3. The visitors never ask a question whose answer is already in the album, on day 30 too.
4. An experiment never takes more crop than the village has, however many of us mow at once.
5. A shortage of crop never stops us from answering a question, or from making another experiment.
6. Only a right answer begins a harder conversation.
7. A night that we've been shown stays in the album until its conversation ends, even if the server crashes.
8. A conversation ends only on a win or on its thirtieth night, and the rule that we're then told is the one that was used. The next conversation has a different one.
9. Until then, nothing that we're sent shows more of the rule, or of a question's answer, than the album and the visitors' questions do.
10. Each route counts wholly for one day, and the visitors see the field just as we left it.
11. Before day 30, any theory that fits the whole album gives the winning answer to a newly asked question.
12. Every new rule at level 3 or 5 uses an operation that its level added.
13. The board says that a theory fits exactly when it gives the visitors' reply on every page of this conversation's album.
14. An accepted `answer` to a settled question wins, if nobody changes the field or puts the question off before night.
15. What's pinned never changes what the visitors do, and the board shows no more of their rule than the album does.
16. A pin or unpin that was announced survives a crash, and a theory's number is never reused in its conversation.
17. Putting a question off is never a miss. It adds no page, and leaves the rule, the album and the board as they were.
18. A `later` that was announced survives a crash. Another is refused until the visitors have judged an answer or the conversation has ended, even after a restart.
19. Any answer that `try` draws to a settled question wins.
20. Changes that arrive at night take effect, and are announced, in the order that they arrived.
21. No `sleep` that arrived before a question was shown helps to end that question's day.

## Other rules that a player would notice
- Each conversation has its own album. An answer is "already in the album" if it's any picture on any of its pages.
- Each win at level 7 begins another conversation at level 7.
- After a wrong answer, the visitors draw the right one, and the same conversation goes on. They don't reply to the wrong answer as if it were an experiment.
- The first question is due after two more experiments than the rule has steps. The next is due two experiments after a miss, or one after a `later`. One is always due on day 30, even straight after a miss, and the screen's count allows for that.
- A question's answer has 1 to 30 squares, isn't the question itself, and changes if any step of the rule is left out. So a question may hint at the rule.
- A question is settled if all the theories that fit give it the same answer. A theory is any sequence of exactly the level's number of steps, out of the level's operations, with or without repeats or a new operation. It fits if it gives the visitors' reply on every page, including those of missed questions.
- While the album is empty, `try` says that there's nothing to test against, whatever the steps.
- When a question is due, the visitors look among 200 for a settled one. If they find none, the day is an ordinary one, the screen says that they have no fair question yet (on day 29 too), and they try again after the next experiment.
- For day 30, if none of the 200 is settled, they ask one that meets the other rules. If none does, the screen says that there's no time for another question.
- A question that was put off is looked at before the 200, and has to meet the same rules. So it's passed over if an experiment has put its answer in the album. An older save's is also passed over while it isn't settled, unless it's day 30 and no other is. It stays the first choice until a question is asked, so more than one dawn may say that it isn't back. A different question doesn't give us another `later`.
- `later` wakes only its player, and a refused one wakes nobody. Its player gets the same news as everyone else, and no picture. If it's refused for several reasons, it gives the first of these: no question, day 30, twice running, too much mown.
- Only the dawn that begins a conversation at level 3 or 5 says that its rule has a new operation. The greeting doesn't.
- An older save keeps its rule, its album, its field and any open question, and has an empty board. So its rule may have no new operation, its question may not be settled, and if it's already on day 30 it may have no question.
- A rule is passed over if a shorter one gives the same replies to 24 sample patterns.
- After 30 nights without a win, the visitors reveal their rule and begin another at the same level. The history keeps the last 20 conversations.
- If nothing is mown and there's no question, nobody comes, nothing grows back and the night isn't counted. An empty field is a wrong answer to a question.
- Nothing grows back on the night of a wrong answer.
- Anyone may rake up anyone's mowing, and mowers don't block each other. Two other players' mowers side by side share a bar, as in `(.|.)`. A route that's refused does nothing at all.
- A mower that steers to a square goes diagonally first, and then straight.
- Nobody can go to bed while the field is empty. Driving wakes that player alone. A player's leaving never ends the day, even if all the others are asleep. Nobody can go to bed while the server is stopping.
- Routes, answers, `later`s, pins and unpins are saved one at a time, in the order that they arrive, and everyone hears of them in that order. Any other line waits only for its own player's earlier ones.
- Lines that have arrived are carried out even if their connection then ends. Nothing after `quit` is read.
- The night waits for routes that have arrived, and one that arrives at night is driven after dawn. Joining and looking at the game wait for dawn too. A sleeper's route that arrives before the last `sleep` keeps the day going, unless it's refused.
- A `sleep` that arrives at night is forgotten at dawn, unless it's behind a line of its player's that waits for dawn. If the field is then empty, that's the refusal, even before a new question. A question counts as shown at its dawn, to those who join later too.
- The night also waits for a pin or unpin that has arrived, but that never keeps the day going, and a sleeper who sent it still counts as asleep. `board` and `trace` wait for dawn.
- A number that arrives at night means the theory that has it when the command is judged, even if a new conversation has begun.
- Steps that are already pinned are refused even if that theory is ruled out and would make way. A theory that doesn't fit can still take the place of another that doesn't.
- A theory keeps the name that it was pinned under, after its player leaves. It's written on one line, as "mirror, then grow (ann)", even if that passes 80 columns.
- The greeting ends with what `look` shows, so it has the line about tonight too.
- If no pinned theory is still standing when a conversation ends, dawn says nothing of the board.
- There's a warning when a fifth of an ordinary day is left. The clock stands still while nobody is connected. The full time that the next player gets, after a restart too, is an ordinary day's if the question has been put off.
- A name is 1 to 16 letters or digits, is unique whatever its case, and is taken from when it's typed, even at night, until its player leaves. A bad or taken name closes the connection.
- The server takes 200 connections. It closes one that sends a line of over 1,024 bytes, is silent for an hour or falls 256 KB behind with the news.
- Players are trusted. The limit on lines is for each connection, and there's none for an address.
