module refunds

go 1.22
