# Power register

An HTTP service, on Postgres, that records a data center's power equipment. NOTES.md lists its rules.
