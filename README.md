# Handing over agent shops

A mobile money operator's register, which transfers shops between managing companies. It's an HTTP
service that keeps its data in Postgres.
