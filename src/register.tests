import test_tabs
import server/scenarios { TestClient, wait }
import ./main { play }
import ./parcel_row { Stage }
import ./parcels
import ./testing/books { fill_book }
import ./testing/records { march }
import ./testing/requests { add_jeweler, record_part }
import ./testing/screens { table_rows }

with scenarios

fn numbers(client: TestClient, query: Query) -> List<Int> {
  client.send(Server.register.page(query)).rows.map(row => row.number)
}

test "a search shows the parcels that match, newest first" with test_tabs {
  play(() => {
    tab = fill_book().asha.open_tab("/parcels")
    tab.type("Search", "vikram")
    wait(2s)
    expect table_rows(tab) == [
      "Bhima Gold House, Kochi Rounds | #10 | Vikram | 4 Mar 2027 | Due today | ₹1,50,000 | –",
      "Mehta Jewels, Mumbai Rounds | #6 | Vikram | 10 Mar 2027 | Bought on time | ₹90,000 | ₹45,000",
      "Shah & Sons, Pune Rounds | #4 | Vikram | 11 Mar 2027 | Due in 7 days | ₹1,00,000 | –",
    ]
  })
}

test "parcels are filtered, sorted and paged" {
  play(() => {
    asha = fill_book().asha
    expect numbers(asha, Query { page: 2, page_size: 4 }) == [6, 5, 4, 3]
    expect numbers(asha, Query { filter: "stage:overdue,stage:out", sort: "due" }) == [7, 10, 4, 5]
    expect numbers(asha, Query { search: "shah asha", sort: "-value" }) == [5, 2, 1, 3]
    expect numbers(asha, Query { filter: "stage:bought", sort: "jeweler" }) == [8, 6, 1, 2]
    expect numbers(asha, Query { filter: "stage:bought", sort: "bought" }) == [8, 1, 6, 2]
  })
}

test "a parcel is found by all of the longest name and stones, with every stage ticked" {
  play(() => {
    (asha, name, stones) = (fill_book().asha, "𝐀".repeat(80), "💎".repeat(200))
    number = asha.send(Server.parcels.lend(add_jeweler(asha, name), stones, 900, march(10)))
    filter = Stage.all.map(stage => Text("stage:{stage.name}")).join(",")
    expect numbers(asha, Query { search: "{name} {stones}", filter, sort: "-jeweler" }) == [number]
  })
}

test "a parcel that's still out shows, and is sorted by, what its parts have bought"
    with test_tabs {
  play(() => {
    asha = fill_book().asha
    for bought in [100_000, 25_000] { record_part(asha, 5, bought, 1_000) }
    expect table_rows(asha.open_tab("/parcels?sort=-bought"))[0]
      == "Shah & Sons, Pune Rounds | #5 | Asha | 12 Mar 2027 | Due in 8 days | ₹2,75,000 | ₹1,25,000"
  })
}
