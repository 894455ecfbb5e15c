id,title,author,grade,topic,topic
book-1,Алгебр ба геометр,Д. Батбаяр,7,алгебр,геометр
book-2,Бутархай тоо,,5,бутархай,
book-3,Монголын ургамал,С. Оюун,6,биологи,
