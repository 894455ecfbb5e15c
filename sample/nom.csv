id,title,topic,next
17,Тэгшитгэл I,тэгшитгэл,18
18,Тэгшитгэл II,тэгшитгэл,
