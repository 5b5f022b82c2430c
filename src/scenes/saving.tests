// What survives a full disk, a crash or an upgrade.
import tasks
import server/saved_state
import server/scenarios { close, power_loss, set_disk_fault, start, wait }
import server/store
import /src/conversation { Ending, Page }
import /src/helpers { OpenConversation, OpenVillage, board_of, mown }
import /src/main { with_game, with_save, with_server }
import /src/noticeboard { Board }
import /src/operation { Steps }
import /src/pattern { Pattern }
import /src/puzzle
import ./helpers/games {
  first_day, question_with_mirror_pinned, two_shape_question, wrong_answer_with_two_pins,
}
import ./helpers/players { join, pass_night, receive, send }
import ./helpers/screens { one_more_experiment, put_off_news, read_pictures }

with scenarios

// ## A change that can't be saved

test "mowing that can't be saved doesn't show" {
  with_server(() => {
    join(["ann"])
    set_disk_fault(:full)
    expect send("ann", "mow a1").starts_with("The server had trouble saving that.")
    expect send("ann", "look").count("#") == 0
    set_disk_fault(:ok)
    expect send("ann", "mow a1").count("#") == 1
  })
}

test "a pin or unpin that can't be saved isn't announced, and doesn't hold up the next" {
  line = each("pin turn", "unpin 1")
  with_game(OpenVillage { ..first_day(1, [:mirror]), board: board_of([:mirror]) }, () => {
    join(["ann", "bo"])
    set_disk_fault(:full)
    expect send("ann", line).starts_with("The server had trouble saving that.")
    expect send("bo", "board") == "1. mirror (ann): fits\n"
    set_disk_fault(:ok)
    expect send("bo", line).starts_with("* bo ")
  })
}

test "a later that can't be saved isn't announced, and isn't used up" {
  with_game(question_with_mirror_pinned(day: 4), () => {
    join(["ann", "bo"])
    set_disk_fault(:full)
    expect send("ann", "later")
      == "The server had trouble saving that. Look at the field, and try again.\n"
    set_disk_fault(:ok)
    expect send("ann", "later") == put_off_news and receive("bo") == put_off_news
  })
}

test "a night that can't be saved isn't shown, and the field is kept for the next" {
  with_server(() => {
    join(["ann"])
    _ = send("ann", "mow a1")
    set_disk_fault(:full)
    reply = send("ann", "sleep")
    expect reply.contains("trouble saving the night") and not reply.contains("Night 1")
    set_disk_fault(:ok)
    expect send("ann", "sleep").contains("Night 1\n")
  })
}

// ## Crashes and restarts

test "the field survives a power failure" {
  with_server(() => {
    join(["ann"])
    _ = send("ann", "mow a1 c1")
    power_loss()
    start([])
    join(["bo"])
    expect send("bo", "look").contains("1  # # # . . . . . .")
  })
}

test "a pattern gets the same reply after a restart, and a question is still waiting" {
  with_server(() => {
    var pictures = List<Pattern>()
    for _ in 0..3 {
      join(["ann"])
      _ = send("ann", "mow b2 b4 mow g7")
      pictures += read_pictures(send("ann", "sleep"))
      close("ann")
      power_loss()
      start([])
    }

    expect pictures[..2] == pictures[2..4] and pictures[..2] == pictures[4..6]
    greeting = send("ann", "ann")
    expect read_pictures(greeting)[0] == pictures[6] and greeting.ends_with("come in 10:00.\n")
  })
}

test "whatever fails, a night happens whole or not at all, and one that was shown is kept" {
  with_server(() => {
    join(["ann"])
    _ = send("ann", "mow a1 i1")
    dawn = simulate(() => {
      first_news = send("ann", "sleep")
      first_news + receive("ann")
    })

    wait(10s)  // A slow save may still be under way, and joining waits for dawn.
    join(["bo"])
    sight = send("bo", "look")
    if sight.contains("day 1 of 30") {
      expect sight.contains("Crop left: 11.") and not dawn.contains("Night 1")
    } else {
      page = send("bo", "album")
      expect sight.contains("day 2 of 30. Crop left: 17.") and page.starts_with("Night 1\n")
      expect dawn.contains(page) == dawn.contains("Night 1")
    }
  })
}

test "whatever fails while one player mows and another sleeps, what they were shown is kept" {
  with_server(() => {
    join(["ann", "bo"])
    _ = send("ann", "mow a1\nsleep")
    (reply, news) =
      simulate(() => tasks.all(() => send("ann", "mow b2"), () => send("bo", "sleep")))

    wait(10s)  // A slow save may still be under way, and mustn't fall between the two reads below.
    join(["cy"])
    field = read_pictures(send("cy", "look"))[0]
    pictures = read_pictures(send("cy", "album"))
    if pictures is [visited, _] {
      // If Ann got up in time, she has to have lost her connection before Bo went to bed alone.
      was_bo_alone = not send("cy", "who").contains("ann is") and not news.contains("2 of 2 asleep")
      expect (visited == mown("a1") and (field == mown("b2") or field == mown("")))
        or (visited == mown("a1 b2") and field == mown("") and was_bo_alone)
    } else {
      expect not news.contains("Night 1") and (field == mown("a1 b2") or field == mown("a1"))
    }

    if reply.contains("[#]") {
      expect field.is_mown(1, 1) or pictures.first() == mown("a1 b2")
    }
  })
}

test "whatever fails, a pin or unpin that was announced is kept" {
  with_server(() => {
    join(["ann", "bo"])
    _ = send("ann", "pin mirror")
    (anns, bos) =
      simulate(() => tasks.all(() => send("ann", "pin turn"), () => send("bo", "unpin 1")))

    power_loss()
    start([])
    join(["cy"])
    board = send("cy", "board")
    if (anns + bos).contains("* ann pins theory 2") { expect board.contains("2. turn (ann)") }
    if (anns + bos).contains("* bo unpins theory 1") { expect not board.contains("1. mirror") }
  })
}

test "whatever fails as two players put a question off, one that was announced is kept" {
  with_server(() => {
    join(["ann"])
    expect send("ann", "mow b1\nsleep\n".repeat(3)).contains("Their question")
    join(["bo"])
    replies = simulate(() => tasks.map(["ann", "bo"], player => send(player, "later")))

    power_loss()
    start([])
    sight = send("cy", "cy")
    expect sight.contains("day 4 of 30")
    for reply in replies {
      announcements = reply.count("puts the question off")
      expect announcements == 0 or (announcements == 1 and sight.contains(one_more_experiment))
    }
  })
}

// ## Older saves

test "an older save keeps a rule with nothing new, and a question that the album doesn't settle" {
  album: List<Page> = [Page { pattern: mown("e5"), reply: mown("e4 d5 e5 f5 e6") }]
  conversation = OpenConversation { level: 3, rule: [:mirror, :grow], album, question: mown("a9") }
  with_game(OpenVillage { conversation }, () => {
    greeting = send("ann", "ann")
    expect read_pictures(greeting)[0] == mown("a9") and not greeting.contains("at least one")
    expect read_pictures(send("ann", "album")) == [album[0].pattern, album[0].reply]

    dawn = send("ann", "mow h9 i9 i8\nsleep")
    expect dawn.contains("Their rule was: mirror, then grow.") and dawn.contains("Level 4, day 1")
  })
}

// This is how a conversation was saved before a question could be put off.
data ConversationBeforePutOff {
  level: puzzle.Level,
  rule: Steps,
  album: List<Page> = [],
  question: Pattern? = none,
  experiments_left: Size = 0,
}

fn ConversationBeforePutOff.of(newer: OpenConversation) -> ConversationBeforePutOff {
  OpenConversation { level, rule, album, question, experiments_left, .. } = newer
  ConversationBeforePutOff { level, rule, album, question, experiments_left }
}

// This is how a game was saved before there was a board.
data VillageBeforeBoard {
  conversation: ConversationBeforePutOff,
  field: Pattern,
  crop: Int = 20,
  history: List<Ending> = [],
}

data StateBeforeBoard is store.Tables { village: VillageBeforeBoard? = none }

StateBeforeBoard is saved_state.Stored {
  fn rules(_before: StateBeforeBoard, _after: StateBeforeBoard, edit _tx: saved_state.Tx) {}
}

test "a game that was saved without a board opens with an empty one, and can be won from it" {
  conversation = ConversationBeforePutOff.of(wrong_answer_with_two_pins().conversation)
  game = VillageBeforeBoard { conversation, field: mown("g1 h1") }
  with_save(StateBeforeBoard { village: game }, () => {
    join(["ann"])
    pages = game.conversation.album.flat_map(page => [page.pattern, page.reply])
    expect read_pictures(send("ann", "album")) == pages
    expect read_pictures(send("ann", "look")) == [two_shape_question, game.field]
    expect send("ann", "board").starts_with("The board is empty.")
    expect pass_night(["ann"], after: "pin mirror\nanswer 1").contains("You understood them!")
  })
}

// This is how a game was saved once it had a board, but before a question could be put off.
data VillageBeforePutOff {
  conversation: ConversationBeforePutOff,
  field: Pattern = Pattern {},
  crop: Int = 20,
  history: List<Ending> = [],
  board: Board = Board(),
}

data StateBeforePutOff is store.Tables { village: VillageBeforePutOff? = none }

StateBeforePutOff is saved_state.Stored {
  fn rules(_before: StateBeforePutOff, _after: StateBeforePutOff, edit _tx: saved_state.Tx) {}
}

test "a question that's open in an older save can be put off, and the board is kept" {
  conversation = ConversationBeforePutOff.of(question_with_mirror_pinned(day: 4).conversation)
  game = VillageBeforePutOff { conversation, board: board_of([:mirror, :turn]) }
  board = "1. mirror (ann): fits\n2. turn (ann): ruled out on night 1\n"
  with_save(StateBeforePutOff { village: game }, () => {
    expect read_pictures(send("ann", "ann")) == [two_shape_question, mown("")]
    expect send("ann", "board\nlater\nboard") == "{board}{put_off_news}{board}"
  })
}
