// Placeholders and coordinates, which aren't looked up.
import csv
import server/scenarios { Peers, read_file, run_command, write_file }
import ./harness {
  Run, Service, addresses_sent, everywhere, lines_of, one_place_cells, reasons, run_tool, with_tool,
  write_input,
}

with scenarios, Peers = Service {}

test "a placeholder is an empty address, and other words aren't" {
  with_tool(everywhere(), () => {
    empty: List<Text> = ["#N/A", " null ", "n / a", "#REF!", "#div/0!"]
    places: List<Text> = ["NA", "None", "1 Null Rd"]
    write_input("address", empty + places)
    expect run_command("in out").exit_code == 0
    expect addresses_sent() == ["na", "none", "1 null rd"]
    expect csv.rows(read_file("out") else "", ',')[1..].map(cells => cells.join(","))
      == empty.map(cell => "{cell},,,empty_address")
        + places.map(cell => "{cell},{one_place_cells}")
  })
}

test "a placeholder is left out of an address of several columns, and of a fallback" {
  with_tool(everywhere(), () => {
    write_input("street,city,zip", [
      "12 Main St,NULL,75001",
      "12 Main St,,75001",
      "#N/A,#N/A,10001",
      "NULL,N/A,#VALUE!",
    ])
    expect run_tool("--column street --column city --fallback zip") == Run {
      sent: ["12 main st", "10001"],
      gained: [0, 0, 1].map(n => "{one_place_cells},unknown,,{n}") + [",,empty_address,,,"],
    }
  })
}

test "an address that's taken for coordinates is skipped, and other numbers are looked up" {
  with_tool(everywhere(), () => {
    write_input("address,zip", [
      `"40.7,-74.0",`,
      "(33 . 86; -151 . 2),",
      `"40.7,74.0",10001`,
      ",01.310-100",
      "Km 1.5 Ruta 2.3,",
    ])
    run = run_command("in out --fallback zip")
    expect addresses_sent() == ["10001", "01 310-100", "km 1 5 ruta 2 3"] and run.exit_code == 0
    expect lines_of("out")[1..] == [
      `"40.7,-74.0",,,,not_an_address,,,`,
      "(33 . 86; -151 . 2),,,,not_an_address,,,",
      "\"40.7,74.0\",10001,{one_place_cells},unknown,,1",
      ",01.310-100,{one_place_cells},unknown,,1",
      "Km 1.5 Ruta 2.3,,{one_place_cells},unknown,,0",
    ]
  })
}

const checkpoint_with_non_addresses: Text = [
  "geocode checkpoint 1",
  `1a392548 {"event":"answered","address":"n a","answer":{"found":{"latitude":1.5000000,"longitude":-2.0000000}}}`,
  `2f2baf03 {"event":"answered","address":"40 7 74 0","answer":{"found":{"latitude":1.5000000,"longitude":-2.0000000}}}`,
  `4ebd6298 {"event":"answered","address":"1 main st","answer":{"found":{"latitude":1.5000000,"longitude":-2.0000000}}}`,
  "",
].join("\n")

test "an old checkpoint gives no place to a placeholder or to coordinates" {
  with_tool(everywhere(), () => {
    write_file("geocode.checkpoint", checkpoint_with_non_addresses)
    write_input("address", ["#N/A", `"40.7,-74.0"`, "1 Main St"])
    expect run_command("in out").exit_code == 0 and addresses_sent().is_empty()
    expect reasons() == ["empty_address", "not_an_address", ""]
  })
}
