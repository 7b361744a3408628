// A table that's ruled straight onto the ticket's paper, as the ledger and the day book are.
import fields
import extra/data_table

pub view RuledTable<T: fields.Fields + Owned + Copy>(
  table: data_table.table<T>,
  label: Str,
  cell: view(T, Text),
  ...div,
) {<data_table.Table table={table} label={label} class="ledger" cards={false} cell={cell} .../>}
