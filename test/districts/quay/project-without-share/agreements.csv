agreement,developer,priority,lifetime_cap,annual_cap,project,share
annex,Inn Co,4,5000.00,,inn,
