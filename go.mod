module bookcredit

go 1.22
