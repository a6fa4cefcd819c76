# burnin

Reads a log of burn-in failures, and lists the lines that it rejects.
