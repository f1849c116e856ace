true reachable reachable reachable free
wrong_total at player[0], with 0 consequences: [player[0].size]
round[0]  (last: player[2], players: 3, users: 3)
└─ first ─▶ player[0]  (next: player[1], after: player[1], before: none, rival: none, round: round[0], name: player 0)
   ├─ team ─▶ player[1] …
   ├─ team ─▶ player[2] …
   └─ size: 2  ◀━━ suspect
game: 1 finding
  round: 1 reachable
  player: 3 reachable, 1 free

… and 1 more
tree: sound
  node: 3 reachable, 1 leaked
