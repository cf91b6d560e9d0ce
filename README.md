# Referees' Match Claims

A county board's HTTP service, on Postgres, that matches officials' fee and travel claims to fixtures.
