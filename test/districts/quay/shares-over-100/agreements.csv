agreement,developer,priority,lifetime_cap,annual_cap,project,share
garage,Park Co,3,20000.00,,mill,25.0001
