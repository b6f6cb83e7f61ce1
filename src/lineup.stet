// Who sits where in one round.
import ./rules

// A position in the tournament's list of players, which only grows.
pub type PlayerId = Size

pub type Side = first | second
pub data Board { first: PlayerId, second: PlayerId }
pub data Lineup { boards: List<Board>, bye: PlayerId? = none }

// Boards are counted from 0.
pub type Seat = at(board: Size, side: Side) | bye

pub fn Board.player(self, side: Side) -> PlayerId {
  match side {
    :first => @first
    :second => @second
  }
}

pub fn Board.seats(self, player: PlayerId) -> Bool { @first == player or @second == player }

pub fn Board.turned(self) -> Board { Board { first: @second, second: @first } }

pub table Side.opposite(self) -> Side {
  :first  => :second
  :second => :first
}

pub fn Lineup.seat_of(self, player: PlayerId) -> Seat? {
  for at, board in @boards {
    if board.first == player { return :at(at, :first) }
    if board.second == player { return :at(at, :second) }
  }

  if @bye == player { :bye } else { none }
}

pub fn Lineup.player_at(self, seat: Seat) -> PlayerId {
  match seat {
    :at(board, side) => @boards[board].player(side)
    :bye => @bye else panic("this lineup has a bye")
  }
}

// Gives each of two players the other's seat. If they share a board, they change sides.
pub fn Lineup.swapped(self, a: PlayerId, b: PlayerId) -> Lineup {
  Lineup {
    boards: @boards.map(board => Board {
      first: exchanged(board.first, a, b),
      second: exchanged(board.second, a, b),
    }),
    bye: @bye.map(player => exchanged(player, a, b)),
  }
}

fn exchanged(player: PlayerId, a: PlayerId, b: PlayerId) -> PlayerId {
  if player == a { b } else if player == b { a } else { player }
}

// Lists everyone in the round, once for each seat that they have.
pub fn Lineup.players(self) -> List<PlayerId> {
  var seated = @boards.map(board => board.first) + @boards.map(board => board.second)
  if @bye is some(player) { seated.push(player) }
  seated
}

// True if this seats each of `players` exactly once, and nobody else.
pub fn Lineup.is_complete(self, players: [PlayerId]) -> Bool {
  claim if result { rules.is_complete(self, players) }

  @players().sorted() == players.sorted()
}

test "a lineup is complete only with everyone in it once" {
  lineup = Lineup { boards: [Board { first: 2, second: 0 }], bye: 5 }
  expect lineup.is_complete([0, 2, 5])
  expect not lineup.is_complete([0, 2]) and not lineup.is_complete([0, 2, 5, 6])
  expect not Lineup { ..lineup, bye: 2 }.is_complete([0, 2])
  expect lineup.seat_of(0) == :at(0, :second) and lineup.seat_of(5) == :bye
  expect lineup.seat_of(1) is none
}
