













































1045749875 #2 142

3642096793 0 R‚æ"¨‚xLÑÖGstarterJdiesel-vanb@|Ãåî‚jzÅò‡

2184213496 1 
