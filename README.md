# fence

Simulates cold room servers that fence each other through three shared disks.
