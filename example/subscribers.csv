subscriber,name,address
ann,Ann Reyes,"1 Elm St, Ashby"
bo,Bo Lindqvist,"22 Mill Rd, Corby"
cleo,Cléo Martin,"3 Quay Ln, Deal"
dev,Dev Patel,"40 High St, Ely"
