{"name":"Rosa","letters":[{"id":1,"direction":"outward","written":20822,"arrival":{"dated":20831},"about":"","questions":[{"number":1,"text":"Did the books come?","is_settled":false}],"mentions":[],"answers":[]},{"id":2,"direction":"outward","written":20829,"arrival":"unknown","about":"","questions":[{"number":1,"text":"When is your hearing?","is_settled":false}],"mentions":[],"answers":[]},{"id":3,"direction":"homeward","written":20850,"arrival":{"dated":20855},"about":"","questions":[{"number":1,"text":"How is Mom?","is_settled":false}],"mentions":[1],"answers":[]}],"visits":[20835,20870],"occasions":[],"next_id":4}
