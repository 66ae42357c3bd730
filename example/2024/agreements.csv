agreement,developer,priority,lifetime_cap,annual_cap
mill-lofts,Mill Street LLC,1,70000,30000
garage,Park Co,2,100000,
facades,Main Street Guild,2,20000,
