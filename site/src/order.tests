import ./house { house_size }
import ./vector { Vector }

// The numbers of Ayes that meet an order, when the Ayes have the first seats.
fn winning_counts(order: Order) -> List<Int> {
  List.filled_by(house_size + 1, ayes => ayes).filter(ayes => {
    var division = Division(0.0)
    division.count(List.filled_by(house_size, seat => Vector { x: F64(seat - ayes) + 0.5 }), 0.0)
    order.is_met(division)
  })
}

expect winning_counts(:carry) == [13, 14, 15, 16, 17, 18, 19, 20, 21, 22, 23, 24]
expect winning_counts(:defeat) == [0, 1, 2, 3, 4, 5, 6, 7, 8, 9, 10, 11, 12]
expect winning_counts(:landslide) == [16, 17, 18, 19, 20, 21, 22, 23, 24]
expect winning_counts(:dead_heat) == [12]
expect winning_counts(:persuade(2, :no)) == [0, 1, 2]
expect Order.persuade(2, :no).wording() == "Get Sir Giles Harrumph to vote No"
