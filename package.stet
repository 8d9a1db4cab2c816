stet 55

limits rollback/main.stet
  may read host.key
  may edit snapshots
