// The reasons for which a message that can be read is refused, and their wording.
import ./protocol { Oid, Xid }

// Why a message makes no sense where it is.
pub type Refusal =
  | inside_transaction(Xid)
  | outside_transaction
  | outside_block
  | already_started(Xid)
  | not_started(Xid)
  | cut_off(Xid)
  | already_rolled_back(Xid)
  | stray_rollback(Xid)
  | commit_differs_from_begin
  | commit_out_of_order
  | missing(Xid)
  | no_layout(Oid)
  | repeated_column(Oid)
  | wrong_width(table: Oid, columns: Int, values: Int)

pub fn Refusal.message(self) -> Text {
  match self {
    :inside_transaction(xid) => "this message can't come in the middle of transaction {xid}"
    :outside_transaction => "this message can't come outside a transaction"
    :outside_block => "a block stops, but none was started"
    :already_started(xid) => "transaction {xid} starts twice"
    :not_started(xid) => "transaction {xid} hasn't started, or has already ended"
    :cut_off(xid) => "transaction {xid} was cut off, and hasn't started over"
    :already_rolled_back(xid) => "savepoint {xid} is used after it was rolled back"
    :stray_rollback(xid) => "savepoint {xid} belongs to another transaction"
    :commit_differs_from_begin => "the commit isn't at the position that its begin announced"
    :commit_out_of_order => "the commit's position isn't after that of the commit before it"
    :missing(xid) => "transaction {xid} is missing, and should commit before this one"
    :no_layout(table) => "no layout applies to table {table}"
    :repeated_column(table) => "table {table} has two columns with the same name"
    :wrong_width(table, columns, values) =>
      "table {table} has {columns.with_noun("column", "columns")}, but the row has {values}"
  }
}
