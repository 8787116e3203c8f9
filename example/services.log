api | login failed user=ann password=hunter2
db  | 09:15 slow query:
api |   at check (auth.js:12)
db  | select * from sessions
api |   at login (routes.js:40)
db  | where token = 'abc 123'
api | retrying
api | retrying
api | retrying
