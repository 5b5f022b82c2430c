# Notes

## Open questions about the spec
- **How far back does the album go?** We start a new album with each conversation, since the old pages say nothing about the new rule. An answer counts as "already in the album" if it's any picture on any of its pages.
- **Can conversations get harder forever?** A rule has to stay short, so there's a top level, and each win there begins another conversation at that level.
- **What follows a wrong answer?** The visitors draw the right one, and the same conversation goes on. They don't reply to the wrong answer as if it were an experiment.

## Rules that must always hold
1. Within one conversation, the same pattern always gets the same reply.
2. Our answer is judged by its squares alone. It wins if they're exactly right, and only then.
3. The visitors never ask a question whose answer is already in the album.
4. An experiment never takes more crop than the village has, however many of us mow at once.
5. A shortage of crop never stops us from answering a question, or from making another experiment.
6. Only a right answer begins a harder conversation.
7. A night that we've been shown stays in the album until its conversation ends, even if the server crashes.
