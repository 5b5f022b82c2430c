// Mowing the shared field by day.
import tasks
import server/scenarios { set_disk_fault, wait }
import /src/main { with_server }
import ./helpers/players { join, receive, send }
import ./helpers/screens { figures }

with scenarios

test "a player sees the field after mowing, and the others hear of it" {
  with_server(() => {
    join(["ann", "bo"])
    picture = """
         a b c d e f g h i
      1  . . . . . . . . .
      2  . # # # . . . . .
      3  . . .[#]. . . . .
      4  . . . . . . . . .
      5  . . . .(.). . . .
      """
    expect send("ann", "MOW B2 east 2 s").contains(picture)
    expect receive("bo") == "* ann mows b2 c2 d2 d3. Crop left: 16.\n"

    _ = send("ann", "rake mow a9")
    _ = send("ann", "drive a1")
    expect send("ann", "mow n") == "That route leaves the field, so your mower stays put.\n"
    expect receive("bo") == "* ann mows a9 and rakes d3. Crop left: 16.\n"
  })
}

test "the news lists up to ten squares, and counts any more" {
  with_server(() => {
    join(["ann", "bo"])
    _ = send("ann", "mow a1 i1 i2")
    expect receive("bo") == "* ann mows a1 b1 c1 d1 e1 f1 g1 h1 i1 i2. Crop left: 10.\n"

    _ = send("ann", "rake a1 i1 i2") + receive("bo")
    _ = send("ann", "mow a1 i1 i3")
    expect receive("bo") == "* ann mows 11 squares. Crop left: 9.\n"

    _ = send("ann", "rake a1 i1 i3 mow e5")
    expect receive("bo") == "* ann mows e5 and rakes 11 squares. Crop left: 19.\n"
  })
}

test "players who mow at once can't take more crop than there is" {
  with_server(() => {
    players = ["ann", "bo", "cy"]
    join(players)
    replies = simulate(only: [], () => {
      tasks.map_index(3, index => send(players[index], "mow a{index + 1} east 8"))
    })

    expect replies.count(reply => reply.contains("That takes 9 crop, and the village has 2 left."))
      == 1
    expect send("ann", "look").count("#") == 18
  })
}

test "news of routes that are saved together comes in the order that they were driven" {
  with_server(() => {
    players = ["ann", "bo", "cy"]
    join(players + ["di"])
    set_disk_fault(:slow(200ms))
    _ = simulate(only: [], () => {
      tasks.map_index(3, index => send(players[index], "mow a{index + 1}"))
    })

    wait(3s)
    expect figures(receive("di"), "Crop left: ") == [19, 18, 17]
  })
}
