import server/scenarios
import ./scenes { admin, three_storms, totals, with_server }

with scenarios

test "a result totals its increases, its decreases and what it leaves newly overpaid" {
  // At $3,000, Q was overpaid already. At $9,000, it hadn't been paid in full.
  (walls_cents, expected) = each(
    (400_000, [100_000, 300_000, 300_000]),
    (300_000, [100_000, 200_000, 200_000]),
    (900_000, [100_000, 800_000, 300_000]),
  )
  with_server(() => {
    book = three_storms()
    expect book.q.set_amount(book.walls, walls_cents).status() == 200
    expect totals(book.merge()) == expected
  })
}

test "an overpayment that shrinks doesn't offset one that grows" {
  with_server(() => {
    book = three_storms()
    expect book.p.set_amount(1, 200_000).status() == 200
    result = book.merge()
    expect result.int_at("changed_policies.0.balance_cents") == -200_000
    expect totals(result) == [100_000, 300_000, 300_000]
  })
}

test "a result's totals stay as they were, whatever is paid or chosen later" {
  with_server(() => {
    book = three_storms()
    result = book.merge()
    expect book.p.pay(100_000, "second").status() == 201
    expect book.q.choose(book.walls, 2).status() == 200
    expect admin().get("/regroupings/{result.int_at("id")}").body == result.body
    expect totals(admin().get("/regroupings/1")) == [0, 0, 0]
  })
}
