# Org Chart on Any Date

An HTTP service on Postgres that keeps a company's org chart for every date, as SPEC.md describes.
