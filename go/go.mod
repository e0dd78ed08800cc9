module undrift

go 1.22
