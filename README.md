# txstream

Turns a PostgreSQL logical replication stream (`pgoutput`) into its committed transactions.
