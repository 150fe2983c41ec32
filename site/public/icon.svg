<svg xmlns="http://www.w3.org/2000/svg" viewBox="-48 -81 96 96"><path d="M0-52 44-50v38L0-14z" fill="#ffeeb0"/><path d="M-44-52v38A44 15 0 0 0 21-1v-38z" fill="#dd9a1f"/><path d="M0-52 21-39A44 15 0 1 1 44-50z" fill="#f6c445"/></svg>
