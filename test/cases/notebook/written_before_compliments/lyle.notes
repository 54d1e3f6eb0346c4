It Will Fit Somehow: a notebook
{"evening":{"seen":["door","bench","boat"],"said":["Take it from me. She's wider than that door.","She's wider than the door, she doesn't squash, and she'll fit. Pick two.","I saw the pencil marks. That's a long time to be alone with a number.","Never mind Ray. I've had a sofa stuck on my stairs since 2019.","Twelve tries at one cleat. What happens when she's finished, Lyle?","They say you could spot a short pound of butter from across the store.","Where did you find oak like this?","Come stand by the furnace, and look at them both at once."]},"marks":{"door":{"seen":["door","bench","boat"],"said":["Take it from me. She's wider than that door.","She's wider than the door, she doesn't squash, and she'll fit. Pick two.","I saw the pencil marks. That's a long time to be alone with a number.","Never mind Ray. I've had a sofa stuck on my stairs since 2019.","Twelve tries at one cleat. What happens when she's finished, Lyle?","They say you could spot a short pound of butter from across the store.","Where did you find oak like this?","Come stand by the furnace, and look at them both at once."]}},"found":[]}
