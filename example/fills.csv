machine,date,time
VM1001,2026-12-21,
VM1001,2026-12-28,09:10
