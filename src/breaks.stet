// The slots that aren't songs, such as idents, adverts and the news.

pub data Break { name: Text }
