import ./bands { Edge, Wish, choose }
import ./fixtures { supplies_of }
import ./temperature { coldest }

test "a day on an edge takes the warmer yarn, and the rows stay in the days' order" {
  days: List<Temperature> = [100, -50, 99, 0, 250, 0]
  supplies = supplies_of([6, 6, 6])
  wished: List<Edge> = [coldest, 0, 100]
  edges = choose(days, supplies, wished.map(edge => Wish { edge, step: 1 }))
    else panic("there's plenty of yarn")
  expect assign(days, edges, supplies) == [2, 0, 1, 1, 2, 1]
}
