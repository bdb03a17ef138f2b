id,min_spend,off
midnight,300,45
