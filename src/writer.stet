// Writes messages as pg_recvlogical saves them, with a line feed after each one.
import ./protocol { Commit, Content, Layout, Message, Name, OldRow, Payload, Row, RowChange, Xid }

pub fn put_message(edit out: List<u8>, message: Message) {
  match message {
    :begin(xid, commit) => {
      out.push('B')
      out.put_be64(commit.lsn)
      out.put_be64(u64.wrap(commit.time))
      out.put_be32(xid)
    }
    :commit(commit) => {
      out.push('C')
      put_commit(edit out, commit)
    }
    :stream_start(xid, is_first) => {
      out.push('S')
      out.put_be32(xid)
      out.push(u8(is_first))
    }
    :stream_stop => out.push('E')
    :stream_commit(xid, commit) => {
      out.push('c')
      out.put_be32(xid)
      put_commit(edit out, commit)
    }
    :stream_abort(xid, savepoint) => {
      out.push('A')
      out.put_be32(xid)
      out.put_be32(savepoint)
    }
    :content(owner, content) => put_content(edit out, owner, content)
  }

  out.push('\n')
}

fn put_commit(edit out: List<u8>, commit: Commit) {
  out.push(0)  // No flags are defined.
  out.put_be64(commit.lsn)
  out.put_be64(commit.lsn +% 1)  // The record ends a byte later. Positions wrap, as on the server.
  out.put_be64(u64.wrap(commit.time))
}

table letter(content: Content) -> u8 {
  :layout(_)             => 'R'
  :row(_, :insert(_))    => 'I'
  :row(_, :update(_, _)) => 'U'
  :row(_, :delete(_))    => 'D'
  :truncate(_, _)        => 'T'
}

fn put_content(edit out: List<u8>, owner: Xid?, content: Content) {
  out.push(letter(content))
  if owner is some(xid) { out.put_be32(xid) }
  match content {
    :layout(layout) => put_layout(edit out, layout)
    :row(table, change) => {
      out.put_be32(table)
      put_row_change(edit out, change)
    }
    :truncate(tables, options) => {
      out.put_be32(u32(tables.size))
      out.push(u8(options.cascade) + 2 * u8(options.restart_identity))
      for table in tables { out.put_be32(table) }
    }
  }
}

fn put_layout(edit out: List<u8>, layout: Layout) {
  out.put_be32(layout.table)
  put_name(edit out, layout.schema)
  put_name(edit out, layout.name)
  out.push(layout.identity.code)
  out.put_be16(u16(layout.columns.size))
  for column in layout.columns {
    out.push(u8(column.is_key))
    put_name(edit out, column.name)
    out.put_be32(column.type.oid)
    out.put_be32(u32.wrap(column.type.modifier))
  }
}

fn put_row_change(edit out: List<u8>, change: RowChange) {
  match change {
    :insert(row) => put_row(edit out, 'N', row)
    :update(old_row, row) => {
      if old_row is some(before) { put_old_row(edit out, before) }
      put_row(edit out, 'N', row)
    }
    :delete(before) => put_old_row(edit out, before)
  }
}

fn put_old_row(edit out: List<u8>, row: OldRow) {
  put_row(edit out, if row.is_whole { 'O' } else { 'K' }, row.cells)
}

fn put_row(edit out: List<u8>, marker: u8, row: Row) {
  out.push(marker)
  out.put_be16(u16(row.size))
  for cell in row {
    match cell {
      :unchanged => out.push('u')
      :sent(:null) => out.push('n')
      :sent(:text(payload)) => put_payload(edit out, 't', payload)
      :sent(:binary(payload)) => put_payload(edit out, 'b', payload)
    }
  }
}

fn put_payload(edit out: List<u8>, kind: u8, payload: Payload) {
  out.push(kind)
  out.put_be32(u32(payload.size))
  out.extend(payload)
}

fn put_name(edit out: List<u8>, name: Name) {
  out.extend(name)
  out.push(0)
}
