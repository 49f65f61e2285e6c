// Every segment's summary leads to its street's table and to its street's first stretch. A table
// knows its first stretch, so one u32 is enough for both, and keeps the summaries small.

import ./reaches { Table }

// The number of the street's table, or if it has none, the complement of the number of its first
// stretch. There are fewer tables than roads, and the index's capacity keeps the roads and the
// stretches together within a u32, so a complement is always too large to be a table's number.
pub type TableOrFirst { code: u32 }

pub inline fn TableOrFirst.of_table(number: u32) -> TableOrFirst { TableOrFirst { code: number } }

// For a street that has no table.
pub inline fn TableOrFirst.of_first(first: u32) -> TableOrFirst { TableOrFirst { code: ~first } }

pub inline fn TableOrFirst.table(self, tables: [Table]) -> read Table? {
  from tables

  tables.get(@code)
}

// The number of the street's first stretch.
pub inline fn TableOrFirst.first(self, tables: [Table]) -> u32 { @table(tables)?.first else ~@code }

// The same street, once `earlier` other tables have been put before `tables`.
pub inline fn TableOrFirst.renumbered(self, tables: [Table], earlier: u32) -> TableOrFirst {
  if @table(tables) is none { self } else { TableOrFirst.of_table(@code + earlier) }
}
