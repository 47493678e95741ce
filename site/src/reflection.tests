import ./boat { afloat }
import ./geometry { Point }
import ./lake { Lake }
import ./samples { flat_bed, lone_house, meters }

fn mud_at(x: Int, y: Int) -> Spot { Spot { point: Point { x, y }.fine(), material: :mud } }

test "a face sends sound on within a degree of a mirror's angle" {
  // Sound that comes down at 45 degrees surfaces at 80 m. A degree either way is 78.97 or 81.07 m.
  landings = [2000, 7896, 7900, 8000, 8104, 8108]
  expect landings.filter(
    x => allows(flat_bed(), afloat(20), mud_at(5000, 3000), Point { x, y: 0 }.fine())
  ) == [7900, 8000, 8104]
}

test "nothing bounces above a face or under it" {
  expect not allows(flat_bed(), afloat(20), mud_at(5000, each(2999, 3001)), afloat(80))
}

test "a corner sends sound any way" {
  ridge = Spot { point: meters(50, 20).fine(), material: :stone }
  expect allows(lone_house(), afloat(20), ridge, afloat(each(1, 20, 50, 99)))
}

test "a bounce that's 39 degrees out, which lake 160 once had, is refused" {
  crown = Point { x: 9200, y: 1876 }.fine()
  expect not allows(Lake(160).scene, crown, mud_at(9325, 1915), afloat(80))
}
