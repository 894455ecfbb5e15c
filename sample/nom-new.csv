id,title,topic,next
17,Тэгшитгэл I,тэгшитгэл,19
19,Тэнцэтгэл биш,алгебр,
