proposal,decision,version,notes
Hill Springs,fund,,the board wants it anyway
River Pumps,fund,full,promised last year
City Hospital Wing,decline,,too large for us
